# ondemand

An emulator of an invented processor with a small strip of reconfigurable hardware. A special instruction runs in software until it has lost as much time as a load would take, or more if its loads have been wasted. Then it's loaded, if it's worth more than what it would evict. The command prints the strip's history, and the time saved against software alone.

    stet build
    tmp/main assemble demo/day.s > tmp/day.bin
    tmp/main run tmp/day.bin

The demo is a day at a radio tower. Here's its evening, when `convolve` is moved aside to make room for `crc`, and its total. Each letter is a column, in lower case while it's loading. demo/day.txt has the whole report.

            cycle  strip     event
          863,526  IIVVVV..  out 0x9d661688
          921,479  ..VVVV..  evict interleave
          921,479  ........  evict convolve
          921,479  cccc....  load crc (lost 43,989, costs 2,000)
          923,479  CCCC....  crc is ready
          925,876  CCCCvvvv  load convolve (lost 2,014, costs 2,000)
          927,876  CCCCVVVV  convolve is ready

    software alone  11,530,654  cycles
    with the strip   2,391,837  cycles, 3,125 of them stalled by loads
    time saved       9,138,817  cycles (79.3%)

| Option of `run` | Default | Meaning |
|-|-|-|
| `--source` | off | Read the program as assembly text, and refuse a mistake as `assemble` does |
| `--columns N` | 8 | The strip's width, up to 64. With 0, everything runs in software |
| `--column-cycles N` | 500 | The time to load one column, from 1 to a billion |
| `--stall N` | 25 | The percentage of a load for which the processor is stalled. It runs on during the rest |
| `--max-cycles N` | none | Fetch no instruction once this many cycles have passed. One that's been fetched is finished, after any wait for a register or for its load |

A file named `-` is standard input. The exit code is 0 if the program halts, 1 if it faults, 2 for bad input or options, 3 if output was lost, 4 at `--max-cycles`, and 141 if the reader of a pipe has gone.

## Learning from wasted loads
A load is considered only once the time lost since its instruction was last on the strip has reached that instruction's **need**, which starts as the load's time. A circuit has **saved** its software time less its latency for each of its runs since its latest load. If it's evicted having saved less than twice that load's time, the load was **wasted**: the need doubles, up to 256 times the load's time, and the history says so.

    evict crc (saved 2,805, now needs 4,000)

After any other eviction, the need goes back to the load's time.

This is still a guess, and it has two limits:
- Turns that are a little longer can still swap at a loss. On 4 columns, 100 rounds of `crc` and then `convolve` make 24 loads with 600 uses in a turn. With 700 they make 200, and take longer than if `convolve` had been left on the strip.
- After many wasted loads, a real change of workload is followed late. A need doesn't fade with time, so with the default options `crc` may have to lose 512,000 cycles first, even beside free columns.

## The processor
It has 16 registers of 32 bits, of which r0 is always 0, and 65,536 words of memory, addressed by word. All start as zeros. The program is kept apart, and starts at instruction 0. It's a fault to run past its end, or to use an address outside memory.

An instruction is eight bytes: the opcode, the registers d, a and b, and a little-endian number. Its operand x is register b plus the number. In assembly, x is `r2`, `-7`, `0xff`, a label or `r2 + 8`. A label is written `name:`, and `;` starts a comment.

| Opcode, in hex | Assembly | Effect, in one cycle |
|-|-|-|
| 01 | `halt` | Ends the program |
| 02 | `out x` | Prints x in the history |
| 03 | `set d, x` | d = x |
| 04, 05 | `load d, a, x`, `store d, a, x` | Reads d from the word at a + x, or writes it there |
| 10 to 18 | `add d, a, x`, and `sub`, `mul`, `and`, `or`, `xor`, `shl`, `shr`, `sar` | Arithmetic wraps, and a shift's count is modulo 32 |
| 20, 21 | `jump x`, `call d, x` | Goes to instruction x. `call` puts the next one's index in d |
| 22 to 25 | `beq a, b, label`, and `bne`, `blt`, `bge` | Branches, comparing without signs |

A special instruction is written `crc d, a, x`. On the strip it starts in one cycle, and its result comes after its latency. Until then any instruction that names d waits, and the circuit is busy: it can start another use, but can't be evicted. In software it runs a routine of ordinary operations, and loses the difference between those two times.

| Opcode | Name | Columns | Latency | Software | d is |
|-|-|-|-|-|-|
| 80 | `interleave` | 2 | 2 | 30 | a's low 16 bits in the even positions, and x's in the odd ones |
| 81 | `reverse` | 2 | 2 | 26 | a's bits in reverse order, shifted right by x |
| 82 | `distance` | 3 | 3 | 15 | the number of bits in which a and x differ |
| 83 | `saturate` | 3 | 2 | 19 | the saturating sums of the four signed bytes of a and x |
| 84 | `convolve` | 4 | 4 | 42 | a's bits convolved, modulo 2, with the eight taps in x's low byte |
| 85 | `crc` | 4 | 5 | 38 | the CRC-24A in a, with x's low byte added |

## What's proved
These hold for every program and every setting of the options.

**Results**
- Each special instruction gives identical results in hardware and software, for all operands, and its routine takes the cycles in the table.
- A whole run does just what a plain processor with no strip would, which src/plain.stet describes. It has the same registers and memory after each instruction, gives the same values to print, and halts or faults in the same way.

**The strip**
- Loaded instructions never overlap, or hang over the strip's edge.
- An instruction runs in hardware exactly when its whole load has finished.
- An instruction leaves the strip only when a load evicts it. A load evicts just the instructions that have one of its columns, and only when they're neither loading nor busy. It waits no longer than that. Over a whole run, no column is rewritten while a result is on its way through it, and nothing starts on a column that's being rewritten.
- There's one load at a time. It begins only once the time lost since the instruction was last on the strip has reached its need, which is never less than the time that the load takes, nor more than 256 times that.
- A need starts as the load's time, and changes only at an eviction, by the rule above. What a circuit has saved counts just its runs in hardware since its latest load. So in a run with no wasted load, every need stays at its load's time.

**Time**
- The clock never goes back, for the processor or for the strip.
- An instruction waits for the registers that it names, and is put off further only by its own load. An ordinary one then takes a cycle, and a special one's result comes after its latency, or after its routine. The run's time includes every result.
- For a program that ends, the time counted for software alone is exactly what it takes with `--columns 0`, and with the strip it takes at most twice that. At `--max-cycles`, the count and that bound are for the instructions that have run.

**Input**
- No bytes can make the decoder panic.

The proofs start from decoded instructions, and stop at the values and counts that the processor hands to the report. They take the table of special instructions, and what each circuit computes, as given. They don't say that anything is ever loaded. Outside the decoder they don't rule out a panic: indexes, and overflow of the counts, are checked at run time.

## What's only tested
A model works out whole runs for itself, keeping the strip a column at a time. It's compared with the machine, and with what the command prints, on drawn programs that have every kind of instruction and each way to end or be cut short. That covers:
- The history's pictures, evictions and what they say of a wasted load, times and order, the summary, and the exit code.
- How long a load stalls the processor, and the counts of stalled cycles, loads and runs.
- When a load is chosen, where it goes and what it evicts. That's a heuristic, and needn't find the best choice.

Other tests cover:
- That the special instructions compute what the table says, against versions that go a bit at a time.
- That the opcodes, widths and times are the ones on this page, and that the ordinary instructions do what it says.
- That a short steady loop stops causing loads, and gets all of its instructions loaded if they fit together, after drawn earlier shifts. Those shifts don't raise a need far.
- That two instructions whose turns end as their loads do run faster than in software alone, over 100 rounds, and that one whose loads never pay off is soon rarely loaded.
- That a run with no wasted load prints just what it would without learning, for the demo and one other run.
- The format, the assembler, the options and the messages.
