// The claims and the model all read this table, so they would follow a slip in it.
test "the columns and times are those that README.md gives" {
  expect Special.all.map(each => "{each.name} {each.width} {each.latency} {each.software_cycles}")
    == [
      "interleave 2 2 30",
      "reverse 2 2 26",
      "distance 3 3 15",
      "saturate 3 2 19",
      "convolve 4 4 42",
      "crc 4 5 38",
    ]
}

// The history finds what to evict by its letter, and shows a load in lower case.
test "each instruction has a capital letter of its own" {
  expect Special.all.all(each => each.letter is 'A'..='Z')
  expect Set.of(Special.all.map(each => each.letter)).size == special_count
}
