// The terms that the machine's claims use, and what's proved of whole runs. None of this ever runs.
part of machine

// Whatever the strip has done, the program has done just what it would on a plain processor, and
// the count for software alone is that processor's time. This isn't one of the type's claims, since
// it doesn't hold partway through a step, where `run_special` is called.
pub spec fn Machine.is_faithful(self) -> Bool {
  @progress.steps >= 0 and @as_plain() == plain.after(@program, @progress.steps)
}

spec fn Machine.as_plain(self) -> Plain {
  Plain {
    registers: @registers,
    memory: @memory,
    next: @next,
    state: @state,
    cycles: @software_alone,
    printed: @progress.printed,
    named: @policy.named,
    slots: @slots.alone.log(),
  }
}

// Compares two runs of one program to its end, the second of them with no strip.
pub proof fn strip_changes_only_the_time(ran: Machine, alone: Machine) {
  require ran.is_faithful() and alone.is_faithful()
  require ran.program == alone.program and alone.strip.design.columns == 0
  require ran.state is not :running and alone.state is not :running

  // They print the same values, and end in the same way with the same registers and memory.
  claim ran.as_plain() == alone.as_plain()

  // The time that's reported for software alone is what the program really takes with no strip.
  claim ran.software_alone == alone.cycles()
  claim ran.cycles() <= 2 * alone.cycles()

  // Each kind of slot's "late alone" and "worst alone" are what it really has with no strip.
  claim every kind in 0..slots.kind_count {
    ran.finish().slots.alone.records[kind] == alone.finish().slots.with_strip.records[kind]
  }

  plain.stays_ended(ran.program, ran.progress.steps, alone.progress.steps)
  plain.stays_ended(ran.program, alone.progress.steps, ran.progress.steps)
}

// However a run ends, each `slot` that it ran is counted, and only once.
pub proof fn counts_each_slot(ran: Machine, kind: slots.Kind) {
  require ran.is_faithful()

  claim ran.finish().slots.with_strip.records[kind].count
    == plain.slots_run(ran.program, ran.progress.steps, kind)

  plain.logs_each_slot(ran.program, ran.progress.steps, kind)
}

spec fn values_in(events: [Event]) -> [u32] {
  events.flat_map(event => if event is :output(_, value) { [value] } else { [] })
}

spec fn late_slots_in(events: [Event]) -> [Timed] {
  events.flat_map(event => if event is :late(late) { [late.slot.timed()] } else { [] })
}

// The rest of this file is about one step, from the machine as it `was` to how it `is_now`.

// Whether the instruction waited for the registers that it names, and no longer, except that
// `slot`, `done` and `rest` wait for every result, and then took its time.
spec fn waited_and_took_its_time(was: Machine, is_now: Machine) -> Bool {
  some(Instruction { opcode, d, a, b, .. }) = was.program.get(was.next) else return true
  starts_at = if opcode is :slot | :done | :rest {
    max(was.now, was.quiet_at)
  } else {
    max(max(was.now, was.value_at[d]), max(was.value_at[a], was.value_at[b]))
  }

  if plain.special_of(opcode) is some(special) {
    took_its_time(was, is_now, special, d, starts_at)
  } else if opcode is :rest {
    is_now.now == was.slots.with_strip.log().rested_until(starts_at + 1)
      and is_now.idle == was.idle + is_now.now - (starts_at + 1)
      and is_now.value_at == was.value_at
  } else {
    is_now.now == starts_at + 1 and is_now.value_at == was.value_at
  }
}

// Whether a `rest` that ended a slot let nothing start before its deadline, and didn't idle beyond
// it. No other step may idle at all.
spec fn idled_only_until_deadline(was: Machine, is_now: Machine) -> Bool {
  if was.program.get(was.next)?.opcode is some(:rest) and was.slots.with_strip.open is some(slot) {
    due_at = slot.began_at + slot.deadline
    is_now.now >= due_at
      and (is_now.idle == was.idle or (is_now.idle > was.idle and is_now.now == due_at))
  } else {
    is_now.idle == was.idle
  }
}

// Whether a `rest` loaded and evicted nothing, and its cycles were neither lost nor stalled.
spec fn rested_without_loading(was: Machine, is_now: Machine) -> Bool {
  if was.program.get(was.next)?.opcode is not some(:rest) { return true }
  is_now.strip.units == was.strip.units
    and is_now.strip.lost == was.strip.lost
    and is_now.tallies == was.tallies
    and is_now.stalled == was.stalled
}

// Whether only `slot`, `done` and `rest` ended or began a slot, and did it once every result was
// out.
spec fn marked_slots_once_quiet(was: Machine, is_now: Machine) -> Bool {
  (log, at) = (was.slots.with_strip.log(), max(was.now, was.quiet_at))
  is_now.slots.with_strip.log() == match was.program.get(was.next) {
    some(Instruction { opcode: :slot, d, b, number, .. }) =>
      log.after_begin(d, was.registers[b] +% number, at)
    some(Instruction { opcode: :done | :rest, .. }) => log.after_end(at)
    else => log
  }
}

// Whether a special instruction that could start at `starts_at` started on time, ran in the right
// place, and has its result awaited.
spec fn took_its_time(
  was: Machine,
  is_now: Machine,
  special: Special,
  d: Int,
  starts_at: Int,
) -> Bool {
  (before, after) = (was.tallies[Int(special)], is_now.tallies[Int(special)])
  in_hardware = after.hardware_runs > before.hardware_runs
  ran_at = is_now.now - if in_hardware { 1 } else { special.software_cycles }
  result_at = ran_at + if in_hardware { special.latency } else { special.software_cycles }
  unit = is_now.strip.units[Int(special)]

  // Only a load of its own can put it off.
  is_on_time = if after.loads > before.loads { ran_at >= starts_at } else { ran_at == starts_at }

  // It's on the strip exactly when its load has finished, and then keeps its circuit busy.
  is_in_place = if unit is some(circuit) and circuit.ready_at <= ran_at {
    in_hardware and circuit.busy_until >= result_at
  } else {
    not in_hardware
  }

  // Register d waits for the result, and so does the end of the run.
  is_awaited = is_now.quiet_at >= result_at and every register in 0..register_count {
    is_now.value_at[register]
      == if register == d and d != 0 { result_at } else { was.value_at[register] }
  }

  is_on_time and is_in_place and is_awaited
}

// Whether a step began no load for an instruction that the program had left out.
spec fn loaded_only_if_named(was: Machine, is_now: Machine) -> Bool {
  every each: Special {
    if was.as_plain().leaves_out(each) and was.strip.units[Int(each)] is none {
      is_now.strip.units[Int(each)] is none
    }
  }
}

// Whether a step credited each circuit with what its own runs saved, and nothing else.
spec fn credited_only_own_runs(was: Machine, is_now: Machine) -> Bool {
  every each: Special {
    runs = is_now.tallies[Int(each)].hardware_runs - was.tallies[Int(each)].hardware_runs
    saved_before = was.strip.units[Int(each)]?.saved else 0
    if is_now.strip.units[Int(each)] is some(unit) {
      unit.saved == saved_before + runs * (each.software_cycles - each.latency)
    }
  }
}
