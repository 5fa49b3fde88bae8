# Reviews

## 2027-01-09, at 51ef452: no bug found

### What was tried
- 16,000 drawn programs, with slots, `uses`, rests, faults and cut-offs, on strips of 0 to 64 columns. Their histories, summary counts and exit codes all matched a separate model, written for this review from the rules in README.md and NOTES.md.
- 1,536 steady loops that fit, after drawn earlier slots. Each got all of its instructions loaded.
- Odd assembly text: control characters, Unicode spaces, a byte order mark, numbers at the edges and labels named like instructions. A source of two million labels ran in under a second.
- Files that were empty, cut short, doubled, linked or oddly named, the report piped back in, a writer and a reader that each paused for 70 s, closed streams and a full disk.
- The ends of each option's range, and a run that fills the clock.

### For the owner to decide
Each of these follows README.md or NOTES.md, so none is counted as a bug. The most harmful is first.

1. **Should two instructions that fit together swap forever, beside one that's never used again?** With the default options, this program goes between `IIVVVV..` and `IICCCC..` in every slot, though `VVVVCCCC` would fit.

           set r3, 100
       w:  interleave r4, r3, 1
           sub r3, r3, 1
           bne r3, r0, w
           set r14, 100
       f:  slot 1, 6000
           uses convolve
           set r3, 1000
       a:  convolve r4, r3, 1
           sub r3, r3, 1
           bne r3, r0, a
           slot 2, 6000
           uses crc
           set r3, 1000
       b:  crc r4, r3, 1
           sub r3, r3, 1
           bne r3, r0, b
           sub r14, r14, 1
           bne r14, r0, f
           halt

   | Program | Loads | Late slots, of 200 | Cycles |
   |-|-|-|-|
   | As above | 201 | 200 | 1,701,393 |
   | Without the two `uses` | 4 | 3 | 919,248 |
   | Without the first four lines | 2 | 2 | 908,587 |

   Long rests do the same with no `uses`: with deadlines of 500,000 and a `rest` before each `slot`, it makes 201 loads, against 2 without the first four lines. Each choice follows NOTES.md ("the least demand, then the fewest instructions"), and README.md says that it needn't be the best. But the limit that README.md gives for `uses` is slots too short to repay their loads, and none of these loads is wasted.
2. **Should a lone CR end a line, or be refused?** `out 1 ; c`, CR, `out 2`, LF, `halt` prints only the 1, and exits with 0. The second instruction is taken as part of the comment, with no warning.
3. **Should a frame that loses its pace be reported?** A loop of `slot 1, 1000`, `out`, `rest`, `sub` and `bne` takes 1,002 cycles a frame. Its 1,000th frame begins 1,998 cycles behind the pace, and no slot is late.
4. **Should a slot that's cut short count as on time?** `slot 1, 1000` and then an endless loop, with `--max-cycles 500`, shows one slot and none late. Only the exit code of 4 and its message say that the run was unfinished.
5. **Should Ctrl-C print the summary?** It prints none, so a long run's totals are lost.
6. **Are the limits of the guesses still acceptable?** They're as README.md says. Turns of 700 uses on 4 columns make 200 loads and take 4,255,222 cycles, against 3,014,810 with `convolve` left on the strip. After turns of 600, `crc` loses 512,028 cycles before it's loaded. With 100 passes a slot, demo/frame.s is 38% slower with `uses`.
