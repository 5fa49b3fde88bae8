import ./runs { run_source }
import ./strip { Design }

fn load_of(special: Special, column: Columns, at: Int) -> Event {
  :load(Load { special, column, lost: 1010, begins_at: at, resumes_at: at, ready_at: at + 1000 })
}

test "the history shows each change in order of time" {
  var history = History(6)
  events: List<Event> = [
    load_of(:interleave, 0, 10),
    :output(1009, 1),
    :output(1010, 0xabc),
    load_of(:distance, 2, 2000),
    load_of(:reverse, 1, 3000),
  ]

  text = history.heading() + history.lines_for(events, until: 3999)
  expect text.lines() == [
    "        cycle  strip   event",
    "           10  ii....  load interleave (lost 1,010, costs 1,000)",
    "        1,009  ii....  out 0x00000001",
    "        1,010  II....  interleave is ready",
    "        1,010  II....  out 0x00000abc",
    "        2,000  IIddd.  load distance (lost 1,010, costs 1,000)",
    "        3,000  IIDDD.  distance is ready",
    "        3,000  ..DDD.  evict interleave",
    "        3,000  ......  evict distance",
    "        3,000  .rr...  load reverse (lost 1,010, costs 1,000)",
  ]
}

fn summary_of(source: Str) -> Text {
  (ran, _) = run_source(source, Design { columns: 2, column_cycles: 28, stall: 100 })
  summary(ran)
}

test "a load that doesn't pay off is reported as a negative saving" {
  expect summary_of("interleave r1, r0, 1\n".repeat(3) + "halt").lines() == [
    "instruction   loads  in hardware  in software  cycles lost",
    "I interleave      1            1            2           56",
    "R reverse         0            0            0            0",
    "D distance        0            0            0            0",
    "S saturate        0            0            0            0",
    "V convolve        0            0            0            0",
    "C crc             0            0            0            0",
    "",
    "software alone   91  cycles",
    "with the strip  118  cycles, 56 of them stalled by loads",
    "time saved      -27  cycles (-29.7%)",
  ]
}

expect summary_of("").ends_with("time saved      0  cycles (0.0%)\n")

test "each kind of slot that ran has a row, in order of kind" {
  // The third interleave stalls for its load, and the fourth is in time only on the strip.
  source = "slot 12, 100\n"
    + "interleave r1, r0, 1\n".repeat(3)
    + "slot 2, 10\ninterleave r1, r0, 1\nslot 12, 100\nhalt"
  expect summary_of(source).lines()[7..13] == [
    "",
    "slot  count  late  worst  late alone  worst alone",
    "   2      1     0      3           1           31",
    "  12      2     1    119           0           91",
    "",
    "software alone  124  cycles",
  ]
}
