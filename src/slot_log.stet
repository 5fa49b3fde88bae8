// What a run's slots mean: a list of every one that has ended, and the one that's open. It's only
// for claims, and mustn't share code with slots.stet, which keeps nothing but running totals.
import ./slots { Kind }

pub spec data Begun { kind: Kind, deadline: u32, at: Int }
pub spec data Timed { kind: Kind, deadline: u32, took: Int }
pub spec data SlotLog { open: Begun?, ended: List<Timed> }

pub spec fn SlotLog.after_end(self, now: Int) -> SlotLog {
  some(slot) = @open else return self
  timed = Timed { kind: slot.kind, deadline: slot.deadline, took: now - slot.at }
  SlotLog { open: none, ended: @ended + [timed] }
}

pub spec fn SlotLog.after_begin(self, kind: Kind, deadline: u32, now: Int) -> SlotLog {
  SlotLog { open: Begun { kind, deadline, at: now }, ended: @after_end(now).ended }
}

// When the processor goes on, after a `rest` whose own cycle is over at `now`.
pub spec fn SlotLog.rested_until(self, now: Int) -> Int {
  if @open is some(slot) and now < slot.at + slot.deadline { slot.at + slot.deadline } else { now }
}

pub spec fn overruns(ended: [Timed]) -> [Timed] { ended.filter(slot => slot.took > slot.deadline) }

pub spec fn count_of(ended: [Timed], kind: Int) -> Int { ended.count(slot => slot.kind == kind) }

pub spec fn worst_of(ended: [Timed], kind: Int) -> Int {
  claim every slot in ended {
    if slot.kind == kind { slot.took <= result }
  }

  claim result == 0 or any slot in ended { slot.kind == kind and slot.took == result }

  last = ended.last() else return 0
  earlier = worst_of(ended[..ended.size - 1], kind)
  if last.kind == kind { max(earlier, last.took) } else { earlier }
}
