// The terms that the machine's claims use, and what's proved of whole runs. None of this ever runs.
part of machine

// Whatever the strip has done, the program has done just what it would on a plain processor, and
// the count for software alone is that processor's time. This isn't one of the type's claims, since
// it doesn't hold partway through a step, where `run_special` is called.
pub spec fn Machine.is_faithful(self) -> Bool {
  @progress.steps >= 0 and @as_plain() == plain.after(@program, @progress.steps)
}

spec fn Machine.as_plain(self) -> Plain {
  Plain {
    registers: @registers,
    memory: @memory,
    next: @next,
    state: @state,
    cycles: @software_alone,
    printed: @progress.printed,
    named: @policy.named,
    slots: @slots.alone.log(),
  }
}

// Compares two runs of one program to its end, the second of them with no strip.
pub proof fn strip_changes_only_the_time(ran: Machine, alone: Machine) {
  require ran.is_faithful() and alone.is_faithful()
  require ran.program == alone.program and alone.strip.design.columns == 0
  require ran.state is not :running and alone.state is not :running

  // They print the same values, and end in the same way with the same registers and memory.
  claim ran.as_plain() == alone.as_plain()

  // The time that's reported for software alone is what the program really takes with no strip.
  claim ran.software_alone == alone.cycles()
  claim ran.cycles() <= 2 * alone.cycles()

  // Each kind of slot's "late alone" and "worst alone" are what it really has with no strip.
  claim every kind in 0..slots.kind_count {
    ran.final_slots().0.alone.records[kind] == alone.final_slots().0.with_strip.records[kind]
  }

  plain.stays_ended(ran.program, ran.progress.steps, alone.progress.steps)
  plain.stays_ended(ran.program, alone.progress.steps, ran.progress.steps)
}

// However a run ends, each `slot` that it ran is counted, and only once.
pub proof fn counts_each_slot(ran: Machine, kind: slots.Kind) {
  require ran.is_faithful()

  claim ran.final_slots().0.with_strip.records[kind].count
    == plain.slots_run(ran.program, ran.progress.steps, kind)

  plain.logs_each_slot(ran.program, ran.progress.steps, kind)
}

spec fn values_in(events: [Event]) -> [u32] {
  events.flat_map(event => if event is :output(_, value) { [value] } else { [] })
}

spec fn late_slots_in(events: [Event]) -> [Timed] {
  events.flat_map(event => if event is :late(late) { [late.slot.timed()] } else { [] })
}

// Whether a special instruction that could start at `starts_at` started on time, ran in the right
// place, and has its result awaited.
spec fn took_its_time(
  was: Machine,
  is_now: Machine,
  special: Special,
  d: Int,
  starts_at: Int,
) -> Bool {
  (before, after) = (was.tallies[Int(special)], is_now.tallies[Int(special)])
  in_hardware = after.hardware_runs > before.hardware_runs
  ran_at = is_now.now - if in_hardware { 1 } else { special.software_cycles }
  result_at = ran_at + if in_hardware { special.latency } else { special.software_cycles }
  unit = is_now.strip.units[Int(special)]

  // Only a load of its own can put it off.
  is_on_time = if after.loads > before.loads { ran_at >= starts_at } else { ran_at == starts_at }

  // It's on the strip exactly when its load has finished, and then keeps its circuit busy.
  is_in_place = if unit is some(circuit) and circuit.ready_at <= ran_at {
    in_hardware and circuit.busy_until >= result_at
  } else {
    not in_hardware
  }

  // Register d waits for the result, and so does the end of the run.
  is_awaited = is_now.quiet_at >= result_at and every register in 0..register_count {
    is_now.value_at[register]
      == if register == d and d != 0 { result_at } else { was.value_at[register] }
  }

  is_on_time and is_in_place and is_awaited
}

// Whether a step began no load for an instruction that the program had left out.
spec fn loaded_only_if_named(was: Machine, is_now: Machine) -> Bool {
  every each: Special {
    if was.as_plain().leaves_out(each) and was.strip.units[Int(each)] is none {
      is_now.strip.units[Int(each)] is none
    }
  }
}

// Whether a step credited each circuit with what its own runs saved, and nothing else.
spec fn credited_only_own_runs(was: Machine, is_now: Machine) -> Bool {
  every each: Special {
    runs = is_now.tallies[Int(each)].hardware_runs - was.tallies[Int(each)].hardware_runs
    saved_before = was.strip.units[Int(each)]?.saved else 0
    if is_now.strip.units[Int(each)] is some(unit) {
      unit.saved == saved_before + runs * (each.software_cycles - each.latency)
    }
  }
}
