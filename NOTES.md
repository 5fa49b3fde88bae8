# Notes

## Open questions about the spec
None.

## Rules that must always hold
1. An instruction gives identical results in hardware and software.
2. Loaded instructions never overlap, or hang over the strip's edge.
3. No instruction runs half loaded.
4. No instruction is evicted while it's busy.
5. A load begins only once the time lost without it has reached its need, which is never less than the load's time, nor more than 256 times that.
6. The time that's reported for software alone is what the program really takes with no strip.
7. However badly its guesses turn out, the strip never makes a program more than twice as slow.
8. Only a wasted load raises a need. So a run in which no load is wasted prints just what it would if the strip never learned.
9. No load ever begins for an instruction that's left out by `uses`.
10. Every slot is counted once, and is reported late exactly when it took longer than its deadline.
11. For a program that ends, "late alone" and "worst alone" are the "late" and "worst" that it really has with `--columns 0`.
12. After a `rest` that ends a slot, no instruction starts before that slot's deadline, and the processor never idles beyond it.
13. Only `rest` idles. So a program with no `rest` prints just what it would if there were no such instruction.
14. Nothing is evicted for a load that has enough adjacent free columns.
15. Nothing is stale to an instruction before its first load. So a program that loads no instruction twice prints just what it would if nothing were ever stale.
16. A source gives the same program, or the same mistake, whether its lines all end in LF, CR LF or CR.

## Other rules that a user would notice
- A load stalls the processor for its first `--stall` percent, but its cost is its whole time. That leaves out any wait for a busy victim, which is at most 4 cycles.
- Lost time is counted since the instruction was last evicted, or else since the start. So a loss pays for one load only.
- The instruction set, sizes and timings are invented, since SPEC.md gives none. README.md lists them.
- A load is considered only as its instruction is about to be used, so the time that a use loses can't cause one before the next use. That may be the last, and then the load gains next to nothing.
- A need holds even if there are free columns. Falling short of it isn't a refusal, so it starts no wait.
- Every eviction is judged, including one that's only a move, and each victim is judged for itself. A load that's never evicted is never judged.
- The eviction of a wasted load gives its saving and its need in the history, also when the need is already at its most. A `load` line's "costs" is the load's time, whatever the need.
- There's one load at a time. One that has to evict a busy instruction waits for its last result, and so does the processor. That wait isn't counted as a stall.
- Fallbacks while an instruction is loading appear in the summary's "cycles lost", but don't count toward its next load.
- An instruction's demand is the time that its circuit has saved lately, or would have. It halves in the time that 32 columns take to load, or in 2,000 cycles if that's longer.
- A load goes where it evicts the least demand. Among such places it takes one that evicts nothing, or else the fewest instructions that aren't stale to it, and then the leftmost. It needs more than 1.5 times the demand that it evicts. A refusal stands for one column's load time.
- Failing that, it looks for room as if the strip were packed from the left, dropping the instructions in least demand, stale or not, and then moving the fewest columns. It needs more than 1.5 times the demand that's dropped, and must have lost its own load's time plus twice that of the instructions to be moved. It goes where the packed part ends, and any that it evicts come back by the same rules, once they've lost their need.
- In both of those searches, an instruction that `uses` has left out counts as having no demand. Its demand is still kept, and counts again once it's named. A refusal from before a `uses` still stands after it.
- An instruction that's wider than the strip always runs in software.
- The time saved is negative if loads didn't pay off. A run's time includes its last result, but not the rest of an unfinished load. The history shows a load as ready if it finishes within that time.
- After a fault or at `--max-cycles`, the summary is still printed. An instruction that's been fetched is finished, so it can print, stall for a load or idle after the limit. The total can pass the limit by a load's whole stall or a whole rest, and a few dozen cycles. There's no summary after Ctrl-C.
- A run that fills the clock stops as it would at `--max-cycles`, with its summary, but with a message of its own.
- A frame that drifts from its pace isn't reported.
- A slot that's cut short by a fault or by `--max-cycles` is judged by the time that it had taken, on the strip and alone. A late one gets its line, but the exit code stays 1 or 4.
- From 10 billion cycles on, a time is wider than the history's first column, and pushes the rest of its line to the right.
- A load's stall belongs to the slot in which the load begins, even if the load finishes in a later one.
- Software alone rests too, until the deadline by its own clock. So the time saved leaves out whatever the strip only turned into idle time. The summary's idle total is for the run with the strip.
- A program with an unknown opcode, an unknown register or an incomplete instruction is refused before it runs. A slot's kind above 15 is refused as an unknown register, since it's in the byte for d. Fields that an opcode doesn't use are ignored, except that it waits for the registers in them. So `uses` reads only its number, and doesn't add register b.
- The assembler gives no warnings.
- In assembly, a slot's kind may be in decimal or hex, but can't be a label.
