# Reviews

## 2027-01-09, after `--max-copy`

**No bug was found.**

### What was tried
- 146,000 random layouts of up to 14 blocks, plain and resumable, with no copy limit and with two.
  Each listing was run a byte at a time by a model written for this review. It checked the rules on
  lost bytes, parking, bounds and alignment, the summary, a block's steps when there's no cycle, the
  cutting into parts, and `--locate` with garbage in the unfinished step's destination.
- A search for layouts that pass the README's figures for steps. The worst reached 66% of the plain
  figure, 58% of the resumable one, and 95% of the resumable one with a copy limit.
- 50,000 blocks shuffled, reversed, rotated and slid, and 1,000 blocks in 16 MB. None took 4 seconds.
- Badly written and repeated options, odd names, a byte order mark, other line endings, files that
  are empty, cut short, linked or piped, a listing given as a layout, and a closed output.
- The given cases, and the README's examples.

### For the owner to decide
README.md or NOTES.md names each of these gaps. Each was tried, and could hurt a user. Blocks are
`NAME OFFSET SIZE`.

1. **`--locate` with a forgotten option prints wrong places, and says "verified".** In a region of
   24, take `log 0 10` to `log 12 10` with `--resumable --max-copy 4`. After one step, 4 bytes have
   moved. `--resumable --locate 1` without the limit prints `log 0 10 region+12`, and 6 of those
   bytes are garbage. Unlike a listing, the places don't say which allowance and limit they're for,
   so the only hint is "1 of 1" in place of "1 of 3". Should they say?
2. **A resumable program can be thousands of times longer than it need be, with 64 KB free.** In a
   region of 2162692, old is `b 0 1048576`, `a 1114112 1048576`, and new is `b 65536 1048576`,
   `a 1114116 1048576`. With `--resumable` and no scratch, it takes 262,160 steps. 48 would do:
   planning b's move and then a's, as two runs, gives 16 and 32. With 64 MB blocks it takes
   16,778,240 steps, 15 seconds and 1.2 GB. No figure is promised, since no stretch is free in both
   layouts, but it's like the programs that were too long to ship. Should there be a figure here?
3. **A copy limit below the size of an erase page isn't safe from power cuts on such memory.** In a
   region of 8192, `a 0 4096` to `a 4096 4096` with `--resumable --max-copy 2048` writes one 4 KB
   page in two steps, and says "resumable after a power cut". If a write erases its page, a cut in
   the second step loses what the first one wrote, and the first is never run again. (That follows
   from the listing, and wasn't tried on such memory.) The README gives the assumption, but not
   where it describes `--max-copy`. Does any recorder have such memory?
4. **"Any limit" holds only as far as memory does.** In a region of 2 GB, a 1 GB block that moves
   clear of itself takes one step. With `--max-copy 1` and 6 GB of address space, the command stops
   with "The program ran out of memory" and exit code 102, which the README doesn't list. With
   `--max-copy 256` it takes 2 seconds, so a watchdog's limit isn't likely to meet this.
5. **A copy limit doesn't always just cut a resumable program,** though the ticket says that a long
   copy is done in parts. In a region of 44416, old is `log 0 44406`, `id 44414 1`, and new is
   `log 9 44406`, `id 3 1`. `--resumable --scratch 65536` takes 4 steps, which would cut into 3,418
   with `--max-copy 26`. It takes 4,936, at half the cost in bytes. This is the exception that keeps
   SPEC.md's rule on parking, and not the one in NOTES.md's open question.
6. **Hex with no `0x` and no padding is read as decimal.** `a 1000 800` to `a 2000 800` gives a
   verified copy of 800 bytes from 1000 to 2000, which loses the block if those were hex. No program
   could tell, unless every number had to give its base.
