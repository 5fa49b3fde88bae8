// The strip's history, written as it happens, and the summary of a run.
import unicode
import ./machine { Event, FinishedRun }
import ./slots { Late, Slots, kind_count }
import ./special { Special }
import ./strip { Columns, Load }

const cycle_width = 13
const empty = '.'

// Draws the strip with a letter for each column, which is in lower case while it's loading.
pub type History { picture: List<u8>, loading: Load? = none }

pub fn History.new(columns: Columns) -> History { History { picture: List.filled(columns, empty) } }

pub fn History.heading(self) -> Text {
  "{"cycle".pad_start(cycle_width)}  {"strip".pad_end(@picture.size)}  event\n"
}

// Returns the lines for these events, and for a load that has finished by `until`.
pub fn History.lines_for(edit self, events: [Event], until: Int) -> Text {
  var text = ""
  for event in events { @add(event, edit text) }
  @advance(until, edit text)
  text
}

fn History.add(edit self, event: Event, edit text: Text) {
  match event {
    :output(at, value) => {
      @advance(at, edit text)
      @add_line(at, "out 0x{value.hex(8)}", edit text)
    }
    :load(load) => {
      @advance(load.begins_at, edit text)
      for special in Special.all { @evict_for(load, special, edit text) }
      @draw(load, load.special.letter.lower_ascii())
      @loading = load
      cost = load.ready_at - load.begins_at
      reason = "lost {load.lost.with_commas()}, costs {cost.with_commas()}"
      @add_line(load.begins_at, "load {load.special.name} ({reason})", edit text)
    }
    :late(late) => {
      @advance(late.at, edit text)
      @add_line(late.at, describe(late), edit text)
    }
  }
}

fn describe(late: Late) -> Text {
  times = "took {late.slot.took.with_commas()}, deadline {Int(late.slot.deadline).with_commas()}"
  shares = "lost {late.lost.with_commas()}, stalled {late.stalled.with_commas()}"
  "slot {late.slot.kind} is late ({times}, {shares})"
}

// Reports the end of the load that's in progress, if that has come.
fn History.advance(edit self, now: Int, edit text: Text) {
  if @loading is some(load) and load.ready_at <= now {
    @draw(load, load.special.letter)
    @add_line(load.ready_at, "{load.special.name} is ready", edit text)
    @loading = none
  }
}

fn History.evict_for(edit self, load: Load, special: Special, edit text: Text) {
  if not @picture[load.column..load.column + load.special.width].has(special.letter) { return }
  for edit letter in @picture {
    if letter == special.letter { letter = empty }
  }

  var message = "evict {special.name}"
  if load.wasted[Int(special)] is some(waste) {
    message.add(" (saved {waste.saved.with_commas()}, now needs {waste.need.with_commas()})")
  }

  @add_line(load.begins_at, message, edit text)
}

fn History.draw(edit self, load: Load, letter: u8) {
  @picture[load.column..load.column + load.special.width].fill(letter)
}

fn History.add_line(self, at: Int, message: Str, edit text: Text) {
  picture = @picture.utf8_lossy().pad_end("strip".size)
  text.add("{at.with_commas().pad_start(cycle_width)}  {picture}  {message}\n")
}

pub fn summary(ran: FinishedRun) -> Text {
  var text = "{instruction_table(ran)}\n"
  if slot_table(ran.slots) is some(rows) { text.add("{rows}\n") }
  text + time_table(ran)
}

fn instruction_table(ran: FinishedRun) -> Text {
  var rows: List<List<Text>> = [
    ["instruction", "loads", "in hardware", "in software", "cycles lost"],
  ]
  for special in Special.all {
    tally = ran.tallies[Int(special)]
    counts = [tally.loads, tally.hardware_runs, tally.software_runs, tally.cycles_lost(special)]
    rows.push(["{Char(special.letter)} {special.name}"] + counts.map(count => count.with_commas()))
  }

  unicode.format_table(rows, [:left, :right, :right, :right, :right])
}

// A run that had no slots has no table.
fn slot_table(ended: Slots) -> Text? {
  var rows: List<List<Text>> = [["slot", "count", "late", "worst", "late alone", "worst alone"]]
  for kind in 0..kind_count {
    (real, alone) = (ended.with_strip.records[kind], ended.alone.records[kind])
    cells = [kind, real.count, real.late, real.worst, alone.late, alone.worst]
    if real.count > 0 { rows.push(cells.map(cell => cell.with_commas())) }
  }

  if rows.size == 1 { return none }
  unicode.format_table(rows, [:right, :right, :right, :right, :right, :right])
}

fn time_table(ran: FinishedRun) -> Text {
  saved = ran.software_alone - ran.cycles
  share = if saved == 0 { 0.0 } else { 100.0 * F64(saved) / F64(ran.software_alone) }
  idle = if ran.idle > 0 { " and {ran.idle.with_commas()} idle" } else { "" }
  rows: List<List<Text>> = [
    ["software alone", ran.software_alone.with_commas(), "cycles"],
    [
      "with the strip",
      ran.cycles.with_commas(),
      "cycles, {ran.stalled.with_commas()} of them stalled by loads{idle}",
    ],
    ["time saved", saved.with_commas(), "cycles ({share.to_fixed(1)}%)"],
  ]

  unicode.format_table(rows, [:left, :right])
}
