# Notes

## Open questions about the spec
None.

## Rules that must always hold
1. An instruction gives identical results in hardware and software.
2. Loaded instructions never overlap, or hang over the strip's edge.
3. No instruction runs half loaded, or is evicted while it's busy.
4. A load begins only once the time lost without it has reached its need, which is never less than the load's time, nor more than 256 times that. Only a wasted load raises a need.
5. No load ever begins for an instruction that's left out by `uses`.
6. Nothing is evicted for a load that has enough adjacent free columns.
7. Nothing is stale to an instruction before its first load.
8. What's reported for software alone is what the program really does with `--columns 0`. That covers its time and, for a program that ends, "late alone" and "worst alone".
9. However badly its guesses turn out, the strip never makes a program more than twice as slow.
10. Every slot is counted once, and is reported late exactly when it took longer than its deadline.
11. Only `rest` idles. After one that ends a slot, no instruction starts before that slot's deadline, and the processor never idles beyond it.
12. A source gives the same program, or the same mistake, whether its lines all end in LF, CR LF or CR.

## Other rules that a user would notice
**Choosing a load**
- A load is considered only as its instruction is about to be used, so the time that a use loses can't cause one before the next use. That may be the last, and then the load gains next to nothing.
- An instruction that's wider than the strip always runs in software.
- Demand halves in the time that 32 columns take to load, or in 2,000 cycles if that's longer. An instruction that's left out keeps its demand, which counts again once it's named.
- A load needs more than 1.5 times the demand that it evicts.
- If no place allows that, it looks for room as if the strip were packed from the left, dropping the instructions in least demand, stale or not, and then moving the fewest columns. It needs more than 1.5 times the demand that's dropped, and must have lost its own load's time plus twice that of the instructions to be moved. It goes where the packed part ends, and any that it evicts come back by the same rules, once they've lost their need.
- If that fails too, the load is refused. A refusal stands for one column's load time, even across a `uses`. Falling short of a need isn't a refusal, so it starts no wait.

**Making a load**
- A load that has to evict a busy instruction waits for its last result, and so does the processor. That wait is at most 4 cycles, and is part of neither the load's cost nor its stall.
- The stall comes at the start of a load. It belongs to the slot in which the load begins, even if the load finishes in a later one.
- Fallbacks while an instruction is loading appear in the summary's "cycles lost", but don't count toward its next load.
- Every eviction is judged, including one that's only a move, and each victim is judged for itself. A load that's never evicted is never judged.

**The report**
- A `load` line's "costs" is the load's whole time, whatever the need or the stall. A wasted load's eviction gives its saving and its need, also when the need is already at its most.
- The time saved is negative if loads didn't pay off.
- A run's time leaves out the rest of an unfinished load. The history shows a load as ready if it finishes within the run's time.
- The summary is still printed after a fault, at `--max-cycles` and when the clock is full, each of which has a message of its own. There's no summary after Ctrl-C.
- The total can pass `--max-cycles` by a load's whole stall or a whole rest, and a few dozen cycles.
- A slot that's cut short by a fault or by `--max-cycles` is judged by the time that it had taken, on the strip and alone. A late one gets its line, but the exit code stays 1 or 4.
- A frame that drifts from its pace isn't reported.
- From 10 billion cycles on, a time is wider than the history's first column, and pushes the rest of its line to the right.

**Programs**
- A program with an unknown opcode, an unknown register or an incomplete instruction is refused before it runs. A slot's kind above 15 is refused as an unknown register, since it's in the byte for d.
- Fields that an opcode doesn't use are ignored, except that it waits for the registers in them. So `uses` reads only its number, and doesn't add register b.
- In assembly, a slot's kind may be in decimal or hex, but can't be a label.
