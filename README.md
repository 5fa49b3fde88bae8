# ondemand

This command is for radio tower engineers who want one processor to handle workloads that change through the day. It emulates an invented processor that has six special instructions, such as a CRC, and a small **strip** of reconfigurable hardware.

A special instruction can always run in software, which is slow. It runs much faster once its circuit is loaded onto a few adjacent columns of the strip, but a load takes time, and the strip seldom has room for all six. The emulator runs your program, decides what to load and what to evict, and reports how much time that saved.

## A first run
This is the whole of demo/first.s.

    ; Add a thousand bytes to a CRC, and print it.
            set r3, 1000
    again:  crc r2, r2, r3
            sub r3, r3, 1
            bne r3, r0, again
            out r2
            halt

Build the command, and run that program.

    stet build
    tmp/main run demo/first.s --source

It prints this report.

            cycle  strip     event
            2,441  cccc....  load crc (lost 2,013, costs 2,000)
            4,441  CCCC....  crc is ready
            8,966  CCCC....  out 0x00337b82

    instruction   loads  in hardware  in software  cycles lost
    I interleave      0            0            0            0
    R reverse         0            0            0            0
    D distance        0            0            0            0
    S saturate        0            0            0            0
    V convolve        0            0            0            0
    C crc             1          901           99        3,267

    software alone  40,003  cycles
    with the strip   8,968  cycles, 500 of them stalled by loads
    time saved      31,035  cycles (77.6%)

The first part is the **history**. Each line has a time in cycles, a picture of the strip's eight columns, and what happened. A dot is a free column, and a letter stands for an instruction, in lower case while it's loading.

Each `crc` takes 38 cycles in software, where its circuit would take 5, so it has **lost** 33 cycles. Loading its four columns would cost 2,000. At cycle 2,441 it has lost more than that, so the load begins. The processor is **stalled** for the first 500 cycles of the load, and then runs on, with `crc` still in software until the circuit is ready. The last line is the value that `out` printed.

The rest is the **summary**. Its table gives each special instruction's loads, how often it ran in hardware and in software, and all the cycles that it lost. The last three lines compare the run with the same program on a processor that has no strip.

## Running a program
Without `--source`, `run` reads a program's bytes, which `assemble` makes from its text.

    tmp/main assemble demo/day.s > tmp/day.bin
    tmp/main run tmp/day.bin

That demo is a day at a radio tower. Here's its evening, when `convolve` is moved aside to make room for `crc`, and its total. demo/day.txt has the whole report.

            cycle  strip     event
          863,526  IIVVVV..  out 0x9d661688
          921,479  ..VVVV..  evict interleave
          921,479  ........  evict convolve
          921,479  cccc....  load crc (lost 43,989, costs 2,000)
          923,479  CCCC....  crc is ready
          925,876  CCCCvvvv  load convolve (lost 2,014, costs 2,000)
          927,876  CCCCVVVV  convolve is ready

    software alone  11,530,654  cycles
    with the strip   2,391,837  cycles, 3,125 of them stalled by loads
    time saved       9,138,817  cycles (79.3%)

| Option of `run` | Default | Meaning |
|-|-|-|
| `--source` | off | Read the program as assembly text, and refuse a mistake as `assemble` does |
| `--columns N` | 8 | The strip's width, up to 64. With 0, everything runs in software |
| `--column-cycles N` | 500 | The time to load one column, from 1 to a billion |
| `--stall N` | 25 | The percentage of a load for which the processor is stalled. It runs on during the rest |
| `--max-cycles N` | none | Fetch no instruction once this many cycles have passed. One that's been fetched is finished, after any wait for a result or for its load, and with all of its idling if it's a `rest` |

A file named `-` is standard input. The exit code is 0 if the program halts with no late slot, 1 if it faults, 2 for bad input or options, 3 if output was lost, 4 at `--max-cycles` or once rests have filled the clock, at 9 × 10^18 cycles, 5 if it halts with a late slot, and 141 if the reader of a pipe has gone.

## The processor
It has 16 registers of 32 bits, of which r0 is always 0, and 65,536 words of memory, addressed by word. All start as zeros. The program is kept apart, and starts at instruction 0. It's a fault to run past its end, or to use an address outside memory.

An instruction is eight bytes: the opcode, the registers d, a and b, and a little-endian number. Its operand x is register b plus the number. In assembly, x is `r2`, `-7`, `0xff`, a label or `r2 + 8`. A label is written `name:`, and `;` starts a comment. A line ends at LF, at CR LF, or at a CR with no LF after it, and each counts once in a mistake's line number. The assembler gives no warnings.

| Opcode, in hex | Assembly | Effect, in one cycle |
|-|-|-|
| 01 | `halt` | Ends the program |
| 02 | `out x` | Prints x in the history |
| 03 | `set d, x` | d = x |
| 04, 05 | `load d, a, x`, `store d, a, x` | Reads d from the word at a + x, or writes it there |
| 06 | `slot KIND, x` | Ends any open slot, and begins one with a deadline of x cycles, unsigned, so `-1` is the longest. KIND is a number from 0 to 15, in the byte for d |
| 07 | `done` | Ends any open slot |
| 08 | `uses crc, convolve` | Names special instructions, or none if it stands alone. Its number has bit 0 for `interleave`, up to bit 5 for `crc`. Other bits are ignored |
| 09 | `rest` | Does as `done` does, and then idles until that slot's deadline |
| 10 to 18 | `add d, a, x`, and `sub`, `mul`, `and`, `or`, `xor`, `shl`, `shr`, `sar` | Arithmetic wraps, and a shift's count is modulo 32 |
| 20, 21 | `jump x`, `call d, x` | Goes to instruction x. `call` puts the next one's index in d |
| 22 to 25 | `beq a, b, label`, and `bne`, `blt`, `bge` | Branches, comparing without signs |

A **slot** is a stretch of a program that has a deadline. "Slots with deadlines" and "Keeping the pace", below, explain opcodes 06 to 09.

A special instruction is written `crc d, a, x`. On the strip it starts in one cycle, and its result comes after its latency. Until then any instruction that names d waits, and the circuit is busy: it can start another use, but can't be evicted. In software it runs a routine of ordinary operations, and loses the difference between those two times.

| Opcode | Name | Columns | Latency | Software | d is |
|-|-|-|-|-|-|
| 80 | `interleave` | 2 | 2 | 30 | a's low 16 bits in the even positions, and x's in the odd ones |
| 81 | `reverse` | 2 | 2 | 26 | a's bits in reverse order, shifted right by x |
| 82 | `distance` | 3 | 3 | 15 | the number of bits in which a and x differ |
| 83 | `saturate` | 3 | 2 | 19 | the saturating sums of the four signed bytes of a and x |
| 84 | `convolve` | 4 | 4 | 42 | a's bits convolved, modulo 2, with the eight taps in x's low byte |
| 85 | `crc` | 4 | 5 | 38 | the CRC-24A in a, with x's low byte added |

## When a load begins
A load is considered only once the time lost since its instruction was last on the strip has reached that instruction's **need**, which starts as the load's time. Then it's made if it's worth more than what it would evict.

The strip learns from loads that don't pay off. A circuit has **saved** its software time less its latency for each of its runs since its latest load. If it's evicted having saved less than twice that load's time, the load was **wasted**: the need doubles, up to 256 times the load's time, and the history says so.

    evict crc (saved 2,805, now needs 4,000)

After any other eviction, the need goes back to the load's time.

This is still a guess, and it has two limits:
- Two instructions that take turns can still swap at a loss, if the turns are just long enough. On 4 columns, 100 rounds of `crc` and then `convolve` make 24 loads with 600 uses in a turn. With 700 they make 200, and take longer than if `convolve` had been left on the strip.
- After many wasted loads, a real change of workload is followed late. A need doesn't fade with time, so with the default options `crc` may have to lose 512,000 cycles first, even beside free columns.

## Where a load goes
An instruction's **demand** is the time that its circuit has saved lately, or would have. A loaded instruction is **stale** to another if it hasn't been used, in hardware or software, since that other's latest load began. Before an instruction's first load, nothing is stale to it.

A load goes where it evicts the least demand. Among such places it takes one that evicts nothing, or else one that evicts the fewest instructions that aren't stale to it, and then the leftmost.

Say that `interleave` is used early and never again, and then `convolve` and `crc` take turns. When `convolve` comes back, `interleave` has no demand and is stale to it, so sparing it is no better than evicting it.

    IIVVVV..  convolve is ready
    IICCCC..  crc is ready
    VVVV....  convolve is ready
    VVVVCCCC  crc is ready

Being stale only breaks that tie. A stale instruction keeps its demand, stays until a load needs its columns, and is judged on eviction like any other.

The limit is that instructions that fit together can still swap for good, as when one that's in use sits mid-strip with too little room on either side. In demo/stuck.s, early work leaves `reverse` there, and it's used with `distance` in one slot and with `saturate` in the next. The strip goes between `IIRRDDD.` and `IIRRSSS.` for all 100 frames, and makes 202 loads. Without the early work it makes 3, and stays at `RRDDDSSS`.

## Slots with deadlines
A program can mark out its slots, give each a deadline in cycles, and say which special instructions it will use. This is a frame of demo/frame.s:

    frame:  slot 1, 20000
            uses convolve, crc
            ...                     ; send
            slot 2, 20000
            uses reverse, distance, saturate
            ...                     ; listen
            done

`tmp/main run demo/frame.s --source` runs 100 of them, and its summary has a row for each kind of slot. The last two columns are for software alone.

    slot  count  late   worst  late alone  worst alone
       1    100     0  12,844         100       82,003
       2    100     0  12,128         100       62,003

Without the two `uses`, idle circuits keep their columns, the run takes three times as long, and 168 of the 200 slots are late. Each late slot gets a line in the history, with its share of the cycles lost and stalled.

    63,535  SSSDDDRR  slot 2 is late (took 50,691, deadline 20,000, lost 41,205, stalled 1,250)

- `slot` and `done` first wait until every result is out. Then the open slot ends and any new one begins, so a slot's time includes its own `slot` and its last result. One that's still open ends with the run, however that ends.
- A slot is late if it took longer than its deadline, so exactly the deadline is on time. Nothing is cut short by a deadline, and only `rest` idles until one.
- A `uses` holds until the next `uses`, `slot`, `done` or `rest`, inside a slot or not. At the start, and after `slot`, `done` or `rest`, all six instructions are named. So a `uses` just before a `slot` has no effect on that slot, and the assembler gives no warning of it.
- An instruction that isn't named is **left out**. No load begins for it, and it counts as having no demand when a place is chosen for another. It still runs, in hardware if it's ready there, and stays until a load needs its columns. A load that has begun goes on.

The limit is that `uses` can make a run slower where slots are too short to repay their loads. With 100 passes in each of the demo's slots in place of 1,000, it takes 936,291 cycles with `uses`, and 678,354 without.

A load takes no account of deadlines, so its stall can make a short slot late, and that can recur in every frame. On 4 columns, say that each frame's long slot leaves `crc` evicted and due for a load. Then one `crc` in a 400-cycle slot begins that load, which stalls for 500. In 100 such frames, 99 of the short slots are late, against none in software alone. A bare `uses` after the `slot` prevents it, since no load can then begin in that slot.

            slot 1, 400
            uses                    ; no loads here
            crc r2, r2, r14
            rest

## Keeping the pace
On the air, slots come at fixed times. `rest` does all that `done` does, and takes its one cycle. Then the processor idles until that slot's deadline, counted from the slot's beginning. This is a frame of demo/paced.s:

    frame:  rest                    ; ends the last frame's second slot
            slot 1, 20000
            ...                     ; send
            rest
            slot 2, 20000
            ...                     ; listen
            sub r14, r14, 1
            bne r14, r0, frame
            rest

Each frame begins exactly 40,000 cycles after the last. An instruction between a `rest` and the next `slot` would put off every later frame, so the loop's own count and branch are inside the second slot.

`tmp/main run demo/paced.s --source` runs 30 frames, which make 40 loads. With `done` in place of each `rest` they make 2, since demand has less time to fade. If the processor idled at all, the summary gives the total.

    with the strip  1,200,004  cycles, 15,250 of them stalled by loads and 465,313 idle

- If the deadline has come by the end of the `rest`'s own cycle, or no slot was open, nothing idles. Later slots don't make up for a late one.
- Idle cycles count in the run's time, and belong to no slot. They're neither lost nor stalled. A load that has begun goes on meanwhile, and demand halves as ever, but nothing is loaded or evicted.
- Software alone rests too, by its own clock. So where slots rest and are on time either way, the strip's gain shows in their "worst", and not in the time saved.

## What's proved
These hold for every program and every setting of the options.

**Results**
- Each special instruction gives identical results in hardware and software, for all operands, and its routine takes the cycles in the table.
- A whole run does just what a plain processor with no strip would, which src/plain.stet describes. It has the same registers and memory after each instruction, gives the same values to print, and halts or faults in the same way.

**The strip**
- Loaded instructions never overlap, or hang over the strip's edge.
- An instruction runs in hardware exactly when its whole load has finished.
- An instruction leaves the strip only when a load takes one of its columns, and never while it's loading or busy.
- Nothing is evicted for a load that has enough adjacent free columns.
- No column is rewritten while a result is on its way through it, and nothing starts on a column that's being rewritten.
- There's one load at a time. It begins only once the time lost since the instruction was last on the strip has reached its need. A need is never less than the load's time, nor more than 256 times that.
- No load ever begins for an instruction that `uses` has left out.
- Needs, and what each circuit has saved, follow the rule in "When a load begins". So in a run with no wasted load, every need stays at its load's time.

**Time**
- The clock never goes back, for the processor or for the strip.
- An instruction waits for the registers that it names, and is put off further only by its own load. But `slot`, `done` and `rest` wait for every result, and so does the end of the run.
- An ordinary instruction takes one cycle, and `rest` any idle time too. A special one's result comes after its latency, or after its routine.
- The time counted for software alone is exactly what the same instructions take with `--columns 0`.
- With the strip, a whole run takes at most twice that time, idle cycles included. One slot can be slowed far more: a load's stall can turn 39 cycles into 539, and make it late.

**Slots**
- A slot begins at its `slot`, and ends at the next `slot`, `done` or `rest`, or else with the run.
- Every `slot` that runs is counted once, under its kind. A slot is counted as late exactly when it took longer than its deadline. A kind's worst is the longest that any of its slots took.
- For a program that ends, "late alone" and "worst alone" are the "late" and "worst" that it has with `--columns 0`.

**Rests**
- After a `rest` that ends a slot, no instruction starts before that slot's deadline, and the processor never idles beyond it.
- The cycles counted as idle are just those between the end of the `rest`'s own cycle and that deadline.
- Nothing else idles, so the count stays at 0 in a program with no `rest`.
- A `rest` loads and evicts nothing, and adds nothing to the cycles lost or stalled.

**Input**
- Decoding a program's bytes never panics, whatever they are.

**Where the proofs stop**
- A wait for a busy circuit, or for every result, is proved to be long enough, but its exact length is only tested. So is the length of a load's stall. These waits count toward a run's time, and can make a slot late.
- The proofs are about the emulated processor. What's printed is only tested, including that the history shows every load and eviction, and the summary's counts of loads, runs and cycles lost or stalled.
- No proof says that anything is ever loaded.
- The proofs start from decoded instructions, so they leave out the assembler and the options. They take the table of special instructions, and what each circuit computes, as given.
- Outside the decoder they don't rule out a panic. Indexes, and overflow of the counts, are checked at run time.

## What's only tested
Much of this is tested against a model, which works out whole runs for itself and keeps the strip a column at a time. It's compared with the machine, and with what the command prints, on randomly drawn programs that have every kind of instruction and each way to end or be cut short.

**The instructions**
- The special instructions compute what the table says. They're compared with versions that go a bit at a time.
- The opcodes, widths and times are the ones on this page, and the ordinary instructions do what it says.

**Time**
- Each wait lasts as long as the model's, including a load's stall.
- The frames of demo/paced.s keep their pace, and a million of the longest rests finish quickly.
- A run stops with its summary when the clock is full. That's checked by slow/clock.sh, which is run by hand.

**The choice of loads**
- When a load is chosen, where it goes and what it evicts all match the model. That includes that one that's left out counts as having no demand, that demand fades during a rest, and how stale instructions break a tie. The choice is a heuristic, and needn't be the best.
- Being stale changes nothing until an instruction is loaded twice.
- Worked examples give the whole report of runs with wasted loads, and of runs with none.

**Whether the strip settles**
- A short steady loop stops causing loads, and gets all of its instructions loaded if they fit together. Two instructions that fit together and take turns both end up staying on the strip. These are tested after drawn earlier work, which doesn't raise a need far.
- Two instructions whose turns end as their loads do run faster than in software alone, over 100 rounds.
- An instruction whose loads never pay off is soon rarely loaded.

**The report**
- The history matches the model's in its pictures, times and order, its evictions, and what they say of a wasted load.
- A late slot gets its line, even if it ends with the run, with its shares of the cycles lost and stalled.
- The summary's counts of loads, runs and cycles lost, stalled or idle match the model's, and so does the exit code.
- The demos and the short slot give the figures on this page.

**Input**
- Every line of a drawn source is read, and counted once, whether it ends in LF, CR LF or CR.
- The format of a program's bytes, the assembler, the options and the messages have tests of their own.

## Working on it
`stet prove` proves the claims, and `stet test --scripts` runs the tests. NOTES.md has the rules that must always hold, and the finer ones that this page leaves out. In src/, a module's own tests are beside it, and the other .tests files are these.

| File | What it has |
|-|-|
| against_model | Tests that compare the machine with the model |
| settling | Tests that the strip settles |
| Those that end in _reports | The whole report of worked examples, with a file for each subject |
| model, model_policy | The model, which must share no code with the machine or the policy |
| workload, ranges | The drawn programs, and the ranges of the drawn strips |
| command, runs, sources | Helpers that run the command, run the machine and write assembly text |
