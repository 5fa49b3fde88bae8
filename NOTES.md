# Notes

## Open questions about the spec
- **Does a load hold up the processor?** SPEC.md calls it a delay, but also speaks of instructions that are half loaded, which only matters if the program runs on. So it does both: the processor is stalled for the first part of a load, and runs on during the rest. `--stall 0` and `--stall 100` give the two pure readings. The cost that must be lost first is always the whole load's time.
- **Since when is lost time counted?** Since the instruction was last evicted, or else since the start. So a loss pays for one load only.
- **SPEC.md gives no instruction set, sizes or timings.** They're all invented, and README.md lists them.

## Rules that must always hold
1. An instruction gives identical results in hardware and software.
2. Loaded instructions never overlap, or hang over the strip's edge.
3. No instruction runs half loaded.
4. No instruction is evicted while it's busy.
5. A load begins only once the time lost without it has reached the cost of loading it.
6. The time that's reported for software alone is what the program really takes with no strip.
7. However badly its guesses turn out, the strip never makes a program more than twice as slow.
