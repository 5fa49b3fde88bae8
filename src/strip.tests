// Each fallback of interleave loses 28 cycles, so the second one pays for its load exactly.
const small = Design { columns: 5, column_cycles: 28, stall: 25 }

fn Strip.lose_enough(edit self, special: Special) {
  while @lost[Int(special)] < @design.load_cycles(special) { _ = @run(special, 0, 0, 0) }
}

fn Strip.loaded(self) -> List<Special> { Special.all.filter(each => @units[Int(each)] is not none) }

test "a load may begin once the loss reaches its cost, and not a cycle sooner" {
  var exact = Strip(small), dearer = Strip(Design { ..small, column_cycles: 29 })
  expect exact.run(:interleave, 3, 0, 0)
    == Run { value: 5, in_hardware: false, resumes_at: 30, value_at: 30 }
  expect not exact.may_load(:interleave, 30)
  _ = exact.run(:interleave, 3, 0, 30)
  expect exact.may_load(:interleave, 60) and not exact.may_load(:reverse, 60)

  for now in [0, 30] { _ = dearer.run(:interleave, 3, 0, now) }
  expect not dearer.may_load(:interleave, 60)
}

test "an instruction runs in software until the last cycle of its load" {
  var strip = Strip(small)
  strip.lose_enough(:interleave)
  expect strip.load(:interleave, 1, 100) == Load {
    special: :interleave,
    column: 1,
    lost: 56,
    begins_at: 100,
    resumes_at: 114,
    ready_at: 156,
  }

  expect not strip.run(:interleave, 3, 0, 155).in_hardware
  expect strip.lost[Int(Special.interleave)] == 0
  expect strip.run(:interleave, 3, 0, 156)
    == Run { value: 5, in_hardware: true, resumes_at: 157, value_at: 158 }
}

test "there's one load at a time" {
  var strip = Strip(small)
  for special in [Special.interleave, Special.reverse] { strip.lose_enough(special) }
  _ = strip.load(:interleave, 0, 100)
  expect not strip.may_load(:reverse, 155) and strip.may_load(:reverse, 156)
}

test "a load evicts all that it touches, and not a neighbor" {
  var strip = Strip(small)
  for special in Special.all { strip.lose_enough(special) }
  _ = strip.load(:interleave, 0, 1000)
  _ = strip.load(:distance, 2, 2000)
  expect strip.loaded() == [:interleave, :distance]
  _ = strip.load(:saturate, 2, 3000)
  expect strip.loaded() == [:interleave, :saturate]
  _ = strip.load(:reverse, 1, 4000)
  expect strip.loaded() == [:reverse]
  expect not strip.may_load(:interleave, 5000)
}

test "a load waits for a busy instruction only if it has to evict it" {
  for (column, begins_at) in [(3, 2005), (4, 2001)] {
    var strip = Strip(Design { ..small, columns: 6 })
    for special in Special.all { strip.lose_enough(special) }
    _ = strip.load(:crc, 0, 1000)
    expect strip.run(:crc, 0, 0, 2000).value_at == 2005
    expect strip.load(:reverse, column, 2001).begins_at == begins_at
  }
}

// Loads an instruction at column 0 as soon as it may, and then runs it this many times.
fn Strip.take_turn(edit self, special: Special, runs: Int) -> Load {
  var now = @loader_free_at + 1000
  while not @may_load(special, now) { now = @run(special, 0, 0, now).resumes_at }
  load = @load(special, 0, now)
  for i in 0..runs { _ = @run(special, 0, 0, load.ready_at + i) }
  load
}

// Gives interleave a turn, and then evicts it. Its load takes 56 cycles, and each run saves 28.
fn Strip.judge_interleave(edit self, runs: Int) -> Waste? {
  _ = @take_turn(:interleave, runs)
  @take_turn(:reverse, 10).wasted[Int(Special.interleave)]
}

test "a load is wasted if it saves less than twice its time, and not if it saves just that" {
  var strip = Strip(small)
  expect strip.judge_interleave(3) == Waste { saved: 84, need: 112 }

  // What it saved before its latest load doesn't count.
  expect strip.judge_interleave(3) == Waste { saved: 84, need: 224 }
  expect strip.judge_interleave(4) is none
  expect strip.take_turn(:interleave, 0).lost == 56
}

test "a need doubles up to 256 loads, and must be lost even if there are free columns" {
  var strip = Strip(small)
  for loads in [2, 4, 8, 16, 32, 64, 128, 256, 256] {
    expect strip.judge_interleave(0) == Waste { saved: 0, need: loads * 56 }
  }

  now = strip.loader_free_at + 1000
  for _ in 0..511 { _ = strip.run(:interleave, 0, 0, now) }
  expect not strip.may_load(:interleave, now)
  _ = strip.run(:interleave, 0, 0, now)
  expect strip.may_load(:interleave, now)
}
