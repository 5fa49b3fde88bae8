# Reviews

The owner has since settled questions 1 to 9. README.md and NOTES.md give the rules as they are now.

## 2027-01-09, at 51ef452: no bug found

### What was tried
- 16,000 drawn programs, with slots, `uses`, rests, faults and cut-offs, on strips of 0 to 64 columns. Their histories, summary counts and exit codes all matched a separate model, written for this review from the rules in README.md and NOTES.md.
- 1,536 steady loops that fit, after drawn earlier slots. Each got all of its instructions loaded.
- Odd assembly text: control characters, Unicode spaces, a byte order mark, numbers at the edges and labels named like instructions. A source of two million labels ran in under a second.
- Files that were empty, cut short, doubled, linked or oddly named, the report piped back in, a writer and a reader that each paused for 70 s, closed streams and a full disk.
- The ends of each option's range, and a run that fills the clock.

### For the owner to decide
Each of these follows README.md or NOTES.md, so none is counted as a bug. The most harmful is first.

1. **Should two instructions that fit together swap forever, beside one that's never used again?** With the default options, this program goes between `IIVVVV..` and `IICCCC..` in every slot, though `VVVVCCCC` would fit.

           set r3, 100
       w:  interleave r4, r3, 1
           sub r3, r3, 1
           bne r3, r0, w
           set r14, 100
       f:  slot 1, 6000
           uses convolve
           set r3, 1000
       a:  convolve r4, r3, 1
           sub r3, r3, 1
           bne r3, r0, a
           slot 2, 6000
           uses crc
           set r3, 1000
       b:  crc r4, r3, 1
           sub r3, r3, 1
           bne r3, r0, b
           sub r14, r14, 1
           bne r14, r0, f
           halt

   | Program | Loads | Late slots, of 200 | Cycles |
   |-|-|-|-|
   | As above | 201 | 200 | 1,701,393 |
   | Without the two `uses` | 4 | 3 | 919,248 |
   | Without the first four lines | 2 | 2 | 908,587 |

   Long rests do the same with no `uses`: with deadlines of 500,000 and a `rest` before each `slot`, it makes 201 loads, against 2 without the first four lines. Each choice follows NOTES.md ("the least demand, then the fewest instructions"), and README.md says that it needn't be the best. But the limit that README.md gives for `uses` is slots too short to repay their loads, and none of these loads is wasted.
2. **Should a lone CR end a line, or be refused?** `out 1 ; c`, CR, `out 2`, LF, `halt` prints only the 1, and exits with 0. The second instruction is taken as part of the comment, with no warning.
3. **Should a frame that loses its pace be reported?** A loop of `slot 1, 1000`, `out`, `rest`, `sub` and `bne` takes 1,002 cycles a frame. Its 1,000th frame begins 1,998 cycles behind the pace, and no slot is late.
4. **Should a slot that's cut short count as on time?** `slot 1, 1000` and then an endless loop, with `--max-cycles 500`, shows one slot and none late. Only the exit code of 4 and its message say that the run was unfinished.
5. **Should Ctrl-C print the summary?** It prints none, so a long run's totals are lost.
6. **Are the limits of the guesses still acceptable?** They're as README.md says. Turns of 700 uses on 4 columns make 200 loads and take 4,255,222 cycles, against 3,014,810 with `convolve` left on the strip. After turns of 600, `crc` loses 512,028 cycles before it's loaded. With 100 passes a slot, demo/frame.s is 38% slower with `uses`.

## 2027-01-09, at 3e3706e: no bug found
This looked where the review above didn't.

### What was tried
- The 24 given cases, and 3,000 drawn programs with no `rest` against a build from before `rest`. The half with no slots also ran against a build from before slots. Every output and exit code was the same.
- Each special and arithmetic instruction on 5,256 pairs of operands, with a strip and without, against separate definitions. `crc` gives CRC-24A's standard check value, 0xcde703.
- 6,000 steady loops on 4 to 18 columns, of which 3,453 don't fit. All stopped loading, and none left out an instruction that had room.
- 2,000 programs whose instructions fit together and take turns, after drawn earlier work. None was slower than software alone, but 21 kept swapping (question 8).
- Signals while running, reading and blocked on output; stopping and resuming; non-blocking pipes, a named pipe and a terminal; and a source changed during its run.
- Odd, repeated and misspelled options, numbers past 64 bits, and a saving and a loss on a clock past 2^53.
- Speed and memory: 22 million instructions on a crowded strip took at most 0.3 s, and 50 million lines of history took under 4 s and 75 MB.

### For the owner to decide
These also follow README.md or NOTES.md, and the most harmful is first. Questions 1 to 6 are still open.

7. **Should the strip make a short slot late in every frame, when software alone never is?** With `--columns 4`, this program has 99 of its 100 short slots late, and exits with 5. With `--columns 0`, none is late.

           set r14, 100
       f:  rest
           slot 1, 400
           crc r2, r2, r14
           rest
           slot 2, 300000
           set r3, 1000
       a:  crc r2, r2, r3
           sub r3, r3, 1
           bne r3, r0, a
           set r3, 1000
       b:  convolve r4, r3, 1
           sub r3, r3, 1
           bne r3, r0, b
           set r3, 100
       c:  crc r2, r2, r3
           sub r3, r3, 1
           bne r3, r0, c
           sub r14, r14, 1
           bne r14, r0, f
           rest
           halt

   Each frame's one `crc` in slot 1 begins a load, whose stall of 500 cycles is longer than the slot's whole deadline. README.md says that a stall can make a slot late, but not that it can do so forever. No load here is wasted, so learning never stops it. More slack makes it worse: with 100,000 as slot 2's deadline, no slot is late. A bare `uses` after `slot 1` also leaves none late, and README.md doesn't suggest that.
8. **Question 1's endless swapping needs neither `uses` nor `rest`.** Ordinary work between the uses is enough. Take that program without its `slot` and `uses` lines, with 300 passes in a turn, and call a 200-cycle delay loop after each `convolve` and `crc`. It makes 201 loads and saves 10.1%. Without the first four lines, it makes 2 and saves 15.9%. The worst of the drawn programs that kept swapping was 11% slower than from an empty strip.
9. **Should the assembler warn of lines that are allowed, but almost surely slips?** Each of these passes without a word:
   - With each `uses` just before its `slot`, it has no effect, and demo/frame.s has 178 late slots in place of none.
   - With `done` before each `rest`, nothing idles. demo/paced.s then runs in 611,175 cycles in place of 1,200,004, and exits with 0.
   - `slot 1, -5` has a deadline of 4,294,967,291, and its `rest` idles until then. A deadline of `r1 + -101` wraps in the same way when r1 is 100.
