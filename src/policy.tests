// Demand halves every 2000 cycles.
fn strip_with(columns: Columns, units: [(Special, Columns)], column_cycles: Int = 10) -> Strip {
  var built = Strip(Design { columns, column_cycles, stall: 0 }), now = 0
  for (special, column) in units {
    while not built.may_load(special, now) { now = built.run(special, 0, 0, now).resumes_at }
    now = built.load(special, column, now).ready_at
  }

  built
}

fn policy_after(built: Strip, counts: [(Special, Int)]) -> Policy {
  var policy = Policy(built.design)
  for (special, count) in counts {
    for _ in 0..count { policy.note_use(special, 0) }
  }

  policy
}

test "free columns are taken from the left, and before even an unused instruction's" {
  built = strip_with(8, [(:reverse, 0)])
  expect policy_after(built, [(:crc, 1)]).choose_column(built, :crc) == 2
}

test "an instruction that's wider than the strip stays in software" {
  built = strip_with(3, [])
  policy = policy_after(built, [(:crc, 100), (:distance, 1)])
  expect policy.choose_column(built, :crc) is none and policy.choose_column(built, :distance) == 0
}

test "the neighbors in least demand are evicted" {
  built = strip_with(7, [(:reverse, 0), (:interleave, 2), (:distance, 4)])
  quiet_left = policy_after(built, [(:crc, 9), (:reverse, 1), (:interleave, 1), (:distance, 5)])
  quiet_right = policy_after(built, [(:crc, 9), (:reverse, 5), (:interleave, 1), (:distance, 1)])
  expect quiet_left.choose_column(built, :crc) == 0

  // Columns 2 and 3 have the same victims, and a tie goes to the left.
  expect quiet_right.choose_column(built, :crc) == 2
}

test "an eviction needs more than half as much demand again" {
  // A use of reverse is worth 24 cycles, and one of distance 12.
  built = strip_with(3, [(:reverse, 0)])
  expect policy_after(built, [(:reverse, 2), (:distance, 6)]).choose_column(built, :distance)
    is none
  expect policy_after(built, [(:reverse, 2), (:distance, 7)]).choose_column(built, :distance) == 0
}

test "an old favorite fades" {
  built = strip_with(4, [(:convolve, 0)])
  var policy = policy_after(built, [(:convolve, 100)])
  policy.note_use(:crc, 2000)
  expect policy.choose_column(built, :crc) is none
  policy.note_use(:crc, 8 * 2000)
  expect policy.choose_column(built, :crc) == 0
}

// Each fallback of crc loses 33 cycles.
fn after_crcs(take built: Strip, fallbacks: Int) -> Strip {
  for _ in 0..fallbacks { _ = built.run(:crc, 0, 0, 0) }
  built
}

test "demand halves once for each half-life of a gap" (demand: Size) {
  var policy = policy_after(strip_with(4, []), []), expected: Int = demand
  policy.demand[Int(Special.crc)] = demand
  now = 2000 * each(1, 2, 3, 31, 32, 56, 62, 63, 64, 65, 128) + each(-1, 0, 1)
  policy.note_use(:reverse, now)
  for _ in 0..now / 2000 { expected /= 2 }
  expect policy.demand[Int(Special.crc)] == expected
  expect policy.halves_at == (now / 2000 + 1) * 2000
}

test "a very long gap is passed in one go, and halvings keep their times after it" {
  var policy = policy_after(strip_with(4, []), [(:crc, 100)])
  later = 2000 << 50
  policy.note_use(:crc, later + 1999)
  expect policy.demand[Int(Special.crc)] == 33
  policy.note_use(:crc, later + 2000)
  expect policy.demand[Int(Special.crc)] == 16 + 33
}

test "a favorite is pushed aside only if there's room for both" {
  counts: List<(Special, Int)> = [(:distance, 100), (:crc, 10)]
  roomy = after_crcs(strip_with(7, [(:distance, 2)]), 10)
  expect policy_after(roomy, counts).choose_column(roomy, :crc) == 0

  tight = after_crcs(strip_with(6, [(:distance, 2)]), 10)
  expect policy_after(tight, counts).choose_column(tight, :crc) is none
}

test "a move has to be worth the reload, and whatever loses its room" {
  // The load of crc takes 40 cycles, and convolve's counts twice. A use of interleave is worth 28.
  for (interleaves, crcs, expected) in [
    (0, 3, false),
    (0, 4, true),
    (10, 12, false),
    (10, 13, true),
  ] {
    built = after_crcs(strip_with(8, [(:interleave, 0), (:convolve, 2)]), crcs)
    policy = policy_after(built, [(:convolve, 100), (:interleave, interleaves), (:crc, crcs)])
    expect policy.choose_column(built, :crc) == if expected { 0 } else { none }
  }
}

test "a move may begin once the loss reaches its cost, and not a cycle sooner" {
  // Crc's 4 columns and twice convolve's 4 take 132 cycles, which four fallbacks lose exactly.
  for (column_cycles, expected) in [(11, true), (12, false)] {
    built = after_crcs(strip_with(8, [(:convolve, 2)], column_cycles), 4)
    policy = policy_after(built, [(:convolve, 100), (:crc, 4)])
    expect policy.choose_column(built, :crc) == if expected { 0 } else { none }
  }
}

test "favorites that are already side by side at the left aren't moved" {
  built = after_crcs(strip_with(9, [(:reverse, 0), (:distance, 4)]), 4)
  policy = policy_after(built, [(:reverse, 100), (:distance, 100), (:crc, 1)])
  expect policy.choose_column(built, :crc) == 2
}

test "a refusal stands for one column's time" {
  built = strip_with(4, [(:convolve, 0)])
  var policy = policy_after(built, [(:convolve, 1), (:crc, 1)])
  expect policy.decide(built, :crc, 0) is none
  policy.note_use(:crc, 1)
  expect policy.decide(built, :crc, 9) is none
  expect policy.decide(built, :crc, 10) == 0
}

test "one that's left out isn't loaded even into free columns, and that starts no wait" {
  built = strip_with(8, [])
  var policy = policy_after(built, [(:crc, 100)])
  policy.set_named(~group_of(:crc))
  expect policy.decide(built, :crc, 0) is none
  policy.set_named(group_of(:crc))
  expect policy.decide(built, :crc, 0) == 0
}

test "a favorite that's left out has no demand, until it's named again" {
  built = strip_with(4, [(:convolve, 0)])
  var policy = policy_after(built, [(:convolve, 100), (:crc, 1)])
  policy.set_named(group_of(:crc))
  expect policy.choose_column(built, :crc) == 0
  policy.set_named(all_specials)
  expect policy.choose_column(built, :crc) is none
}

test "one that's left out doesn't keep its room when the strip is packed" {
  built = after_crcs(strip_with(8, [(:interleave, 0), (:convolve, 2)]), 4)
  var policy = policy_after(built, [(:convolve, 100), (:interleave, 100), (:crc, 4)])
  expect policy.choose_column(built, :crc) is none
  policy.set_named(group_of(:crc) | group_of(:convolve))
  expect policy.choose_column(built, :crc) == 0
}

test "a refusal outlasts a uses" {
  built = strip_with(4, [(:convolve, 0)])
  var policy = policy_after(built, [(:convolve, 1), (:crc, 1)])
  expect policy.decide(built, :crc, 0) is none
  policy.set_named(group_of(:crc))
  expect policy.decide(built, :crc, 9) is none
  expect policy.decide(built, :crc, 10) == 0
}
