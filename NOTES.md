# Notes

## Open questions about the spec
- **Does a load hold up the processor?** SPEC.md calls it a delay, but also speaks of instructions that are half loaded, which only matters if the program runs on. So it does both: the processor is stalled for the first part of a load, and runs on during the rest. `--stall 0` and `--stall 100` give the two pure readings. The cost that must be lost first is always the whole load's time. It leaves out any wait for a busy victim, which is at most 4 cycles.
- **Since when is lost time counted?** Since the instruction was last evicted, or else since the start. So a loss pays for one load only.
- **Should it learn from loads that didn't pay off?** It doesn't. If two instructions take turns on a strip with room for one, and each burst ends just as its load does, they swap on every turn and gain nothing. Asking for a greater loss after a wasted load would stop that, but would be slower to follow a real change of workload.
- **Should `--max-cycles` be exact?** An instruction that's been fetched is finished, so it can print, or stall for a load, after the limit. The alternative is to stop partway through it, and report a stall that no instruction has used.
- **SPEC.md gives no instruction set, sizes or timings.** They're all invented, and README.md lists them.

## Rules that must always hold
1. An instruction gives identical results in hardware and software.
2. Loaded instructions never overlap, or hang over the strip's edge.
3. No instruction runs half loaded.
4. No instruction is evicted while it's busy.
5. A load begins only once the time lost without it has reached the cost of loading it.
6. The time that's reported for software alone is what the program really takes with no strip.
7. However badly its guesses turn out, the strip never makes a program more than twice as slow.

## Other rules that a user would notice
- A load is considered only as its instruction is about to be used, so the time that a use loses can't cause one before the next use. That may be the last, and then the load is wasted.
- There's one load at a time. One that has to evict a busy instruction waits for its last result, and so does the processor. That wait isn't counted as a stall.
- Fallbacks while an instruction is loading appear in the summary's "cycles lost", but don't count toward its next load.
- An instruction's demand is the time that its circuit has saved lately, or would have. It halves in the time that 32 columns take to load, or in 2,000 cycles if that's longer.
- A load goes where it evicts the least demand, then the fewest instructions, and then leftmost. It needs more than 1.5 times the demand that it evicts. A refusal stands for one column's load time.
- Failing that, it looks for room as if the strip were packed from the left, leaving out the instructions in least demand, and then moving the fewest columns. It needs more than 1.5 times the demand that's left out, and must have lost its own load's time plus twice that of the instructions to be moved. It goes where the packed part ends, and any that it evicts come back by the same rules, after losing a load's time.
- An instruction that's wider than the strip always runs in software.
- The time saved is negative if loads didn't pay off. A run's time includes its last result, but not the rest of an unfinished load. The history shows a load as ready if it finishes within that time.
- After a fault or at `--max-cycles`, the summary is still printed. The total can pass the limit by a load's whole stall, and a few dozen cycles. There's no summary after Ctrl-C.
- A program with an unknown opcode, an unknown register or an incomplete instruction is refused before it runs. Fields that an opcode doesn't use are ignored, except that it waits for the registers in them.
- A line of assembly ends at LF or CR LF. A lone CR is a space, so it doesn't end a comment.
