// Helpers that write the assembly text of a test's program.
import ./special { Special }

// Runs the lines of `body` this many times, and counts the passes down in the register `counter`.
pub fn counted_loop(label: Str, passes: Int, body: Str, counter: Str = "r3") -> Text {
  "set {counter}, {passes}\n{label}: {body}\n"
    + "sub {counter}, {counter}, 1\nbne {counter}, r0, {label}\n"
}

// One use of each of these instructions, whose results nothing waits for.
pub fn uses_of(specials: [Special]) -> Text {
  specials.map(special => "{special.name} r0, r2, 0").join("\n")
}

// A turn makes `passes` passes over its instructions. After each it idles in a loop of two cycles,
// which goes round `pause` times.
pub data Turn { specials: List<Special>, passes: Int, pause: Int = 0 }

// A whole program, which takes these turns in order this many times.
pub fn in_rounds(rounds: Int, turns: [Turn]) -> Text {
  var round = ""
  for i, turn in turns {
    pause = if turn.pause > 0 { counted_loop("idle_{i}", turn.pause, "") } else { "" }

    // This only takes a cycle, which the expected reports count on.
    round.add("set r0, 0\n")
    round.add(counted_loop("turn_{i}", turn.passes, "{uses_of(turn.specials)}\n{pause}", "r2"))
  }

  counted_loop("round", rounds, round, "r1") + "halt"
}
