// Work that comes in turns, on a strip that hasn't room for all of it.
import ./assembler
import ./machine { Event, Machine }
import ./special { Special }
import ./strip { Design }

// A turn makes `passes` passes over its instructions. After each it idles in a loop of two cycles,
// which goes round `pause` times.
data Turn { specials: List<Special>, passes: Int, pause: Int = 0 }

fn in_rounds(rounds: Int, turns: [Turn]) -> Text {
  var source = "set r1, {rounds}\nround:\n"
  for i, turn in turns {
    // The second `set` only takes a cycle.
    source.add("set r2, {turn.passes}\nset r0, 0\nturn_{i}:\n")
    for special in turn.specials { source.add("{special.name} r0, r0, 0\n") }
    if turn.pause > 0 {
      source.add("set r3, {turn.pause}\nidle_{i}: sub r3, r3, 1\nbne r3, r0, idle_{i}\n")
    }

    source.add("sub r2, r2, 1\nbne r2, r0, turn_{i}\n")
  }

  source + "sub r1, r1, 1\nbne r1, r0, round\nhalt"
}

fn finish(source: Str, design: Design) -> Machine {
  var ran = Machine(assembler.assemble(source), design), events = List<Event>()
  ran.run(Int.max_value(), edit events)
  ran
}

test "turns that don't repay their loads stop swapping every time" {
  (passes, pause, loads, cycles) = each((600, 0, 24, 2_737_250), (62, 100, 12, 2_780_364))
  turns = [Turn { specials: [:crc], passes, pause }, Turn { specials: [:convolve], passes, pause }]
  ran = finish(in_rounds(100, turns), Design { columns: 4, column_cycles: 500, stall: 25 })
  expect (ran.tallies.sum(tally => tally.loads), ran.cycles()) == (loads, cycles)
}
