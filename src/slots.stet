// Times a program's slots against their deadlines. It only watches, and never holds a slot up.
import ./slot_log { Begun, SlotLog, Timed, count_of, overruns, worst_of }

pub const kind_count = 16

pub type Kind = u8 where it < kind_count

pub data OpenSlot { kind: Kind, deadline: u32, began_at: Int }
pub data EndedSlot { kind: Kind, deadline: u32, took: Int }

fn EndedSlot.is_late(self) -> Bool { @took > @deadline }

pub spec fn EndedSlot.timed(self) -> Timed {
  Timed { kind: @kind, deadline: @deadline, took: @took }
}

// The slots of one kind that have ended.
pub data Record { count: Int = 0, late: Int = 0, worst: Int = 0 }

// The slots so far, by one clock.
pub type Timesheet {
  pub readonly open: OpenSlot? = none,
  pub readonly records: [Record; kind_count] = [Record {}; kind_count],
  ended: ProofOnly<List<Timed>> = proof_only([]),
}
  // Each slot that has ended is counted once, under its own kind.
  claim every kind in 0..kind_count {
    @records[kind].count == count_of(@ended, kind)
      and @records[kind].late == count_of(overruns(@ended), kind)
      and @records[kind].worst == worst_of(@ended, kind)
  }

pub spec fn Timesheet.log(self) -> SlotLog {
  some(slot) = @open else return SlotLog { open: none, ended: @ended }
  SlotLog {
    open: Begun { kind: slot.kind, deadline: slot.deadline, at: slot.began_at },
    ended: @ended,
  }
}

// When the open slot's deadline comes, if a slot is open.
pub fn Timesheet.due_at(self) -> Int? { @open.map(slot => slot.began_at + slot.deadline) }

fn Timesheet.begin(edit self, kind: Kind, deadline: u32, now: Int) {
  @open = OpenSlot { kind, deadline, began_at: now }
}

fn Timesheet.end(edit self, now: Int) -> EndedSlot? {
  claim @log() == (old self).log().after_end(now)
  claim @ended == old @ended + if result is some(slot) { [slot.timed()] } else { [] }

  OpenSlot { kind, deadline, began_at } = try @open.take()
  slot = EndedSlot { kind, deadline, took: now - began_at }
  edit record = @records[kind]
  record.count += 1
  if slot.is_late() { record.late += 1 }
  record.worst = max(record.worst, slot.took)
  @ended = proof_only(@ended + [slot.timed()])
  slot
}

// A run's counts of cycles so far, as its summary would give them.
pub data Totals { cycles: Int = 0, software_alone: Int = 0, lost: Int = 0, stalled: Int = 0 }

// A slot that ended at `at`, after its deadline, and its share of the cycles lost and stalled.
pub data Late { slot: EndedSlot, at: Int, lost: Int, stalled: Int }

pub type Slots {
  pub readonly with_strip: Timesheet = Timesheet {},
  // The same slots, as they would have gone with no strip.
  pub readonly alone: Timesheet = Timesheet {},
  // The totals when the latest slot began.
  before: Totals = Totals {},
}
  // Both clocks time the same slots.
  claim @with_strip.open?.kind == @alone.open?.kind
  claim every kind in 0..kind_count {
    @with_strip.records[kind].count == @alone.records[kind].count
  }

// The slots so far that took longer than their deadlines, in order.
pub spec fn Slots.overruns(self) -> [Timed] { overruns(@with_strip.ended) }

pub fn Slots.new() -> Slots { Slots {} }

pub fn Slots.begin(edit self, kind: Kind, deadline: u32, now: Totals) {
  proved require @with_strip.open is none and @alone.open is none

  @with_strip.begin(kind, deadline, now.cycles)
  @alone.begin(kind, deadline, now.software_alone)
  @before = now
}

// Ends any open slot, and returns it if it's late.
pub fn Slots.end(edit self, now: Totals) -> Late? {
  claim @with_strip.log() == (old @with_strip).log().after_end(now.cycles)
  claim @alone.log() == (old @alone).log().after_end(now.software_alone)
  claim @overruns()
    == (old self).overruns() + if result is some(late) { [late.slot.timed()] } else { [] }

  _ = @alone.end(now.software_alone)
  slot = try @with_strip.end(now.cycles)
  if not slot.is_late() { return none }
  Late {
    slot,
    at: now.cycles,
    lost: now.lost - @before.lost,
    stalled: now.stalled - @before.stalled,
  }
}

pub fn Slots.late_count(self) -> Int { @with_strip.records.sum(record => record.late) }
