# Reviews

## 2027-01-09, after `--max-copy`

**No bug was found.**

### What was tried
- 146,000 random layouts of up to 14 blocks, plain and resumable, with no copy limit and with two.
  Each listing was run a byte at a time by a model written for this review. It checked the rules on
  lost bytes, parking, bounds and alignment, the summary, a block's steps when there's no cycle, the
  cutting into parts, and `--locate` with garbage in the unfinished step's destination.
- A search for layouts that pass the README's figures for steps. The worst reached 66% of the plain
  figure, 58% of the resumable one, and 95% of the resumable one with a copy limit.
- 50,000 blocks shuffled, reversed, rotated and slid, and 1,000 blocks in 16 MB. None took 4 seconds.
- Badly written and repeated options, odd names, a byte order mark, other line endings, files that
  are empty, cut short, linked or piped, a listing given as a layout, and a closed output.
- The given cases, and the README's examples.

### For the owner to decide
README.md or NOTES.md names each of these gaps. Each was tried, and could hurt a user. Blocks are
`NAME OFFSET SIZE`.

1. **`--locate` with a forgotten option prints wrong places, and says "verified".** In a region of
   24, take `log 0 10` to `log 12 10` with `--resumable --max-copy 4`. After one step, 4 bytes have
   moved. `--resumable --locate 1` without the limit prints `log 0 10 region+12`, and 6 of those
   bytes are garbage. Unlike a listing, the places don't say which allowance and limit they're for,
   so the only hint is "1 of 1" in place of "1 of 3". Should they say?
2. **A resumable program can be thousands of times longer than it need be, with 64 KB free.** In a
   region of 2162692, old is `b 0 1048576`, `a 1114112 1048576`, and new is `b 65536 1048576`,
   `a 1114116 1048576`. With `--resumable` and no scratch, it takes 262,160 steps. 48 would do:
   planning b's move and then a's, as two runs, gives 16 and 32. With 64 MB blocks it takes
   16,778,240 steps, 15 seconds and 1.2 GB. No figure is promised, since no stretch is free in both
   layouts, but it's like the programs that were too long to ship. Should there be a figure here?
3. **A copy limit below the size of an erase page isn't safe from power cuts on such memory.** In a
   region of 8192, `a 0 4096` to `a 4096 4096` with `--resumable --max-copy 2048` writes one 4 KB
   page in two steps, and says "resumable after a power cut". If a write erases its page, a cut in
   the second step loses what the first one wrote, and the first is never run again. (That follows
   from the listing, and wasn't tried on such memory.) The README gives the assumption, but not
   where it describes `--max-copy`. Does any recorder have such memory?
4. **"Any limit" holds only as far as memory does.** In a region of 2 GB, a 1 GB block that moves
   clear of itself takes one step. With `--max-copy 1` and 6 GB of address space, the command stops
   with "The program ran out of memory" and exit code 102, which the README doesn't list. With
   `--max-copy 256` it takes 2 seconds, so a watchdog's limit isn't likely to meet this.
5. **A copy limit doesn't always just cut a resumable program,** though the ticket says that a long
   copy is done in parts. In a region of 44416, old is `log 0 44406`, `id 44414 1`, and new is
   `log 9 44406`, `id 3 1`. `--resumable --scratch 65536` takes 4 steps, which would cut into 3,418
   with `--max-copy 26`. It takes 4,936, at half the cost in bytes. This is the exception that keeps
   SPEC.md's rule on parking, and not the one in NOTES.md's open question.
6. **Hex with no `0x` and no padding is read as decimal.** `a 1000 800` to `a 2000 800` gives a
   verified copy of 800 bytes from 1000 to 2000, which loses the block if those were hex. No program
   could tell, unless every number had to give its base.

## 2027-01-09, a second look

**One bug was found: a program can pass each of the README's figures for steps.** No wrong byte,
lost block or panic was found.

### The bug: a program is longer than the promised figure
A region is full, and holds a 1 MB log and some records that are each followed by a 4-byte checksum.
The new layout gathers the records and the checksums in front of the log. This writes both pairs of
files:

    pack() {  # REGION NAME:SIZE…, packed from offset 0
      echo "region $1"; shift; at=0
      for b; do echo "${b%:*} $at ${b#*:}"; at=$((at + ${b#*:})); done
    }
    each() { for i in $(seq "$1"); do echo "$2" | sed "s/N/$i/g"; done; }
    pack 1069088 trips:8192 log:1048576 $(each 8 'rN:512 cN:4') cfg:4096 gps:4096 > old1
    pack 1069088 cfg:4096 $(each 8 rN:512) $(each 8 cN:4) gps:4096 log:1048576 trips:8192 > new1
    pack 1066592 trips:7168 log:1048576 $(each 7 'rN:512 cN:4') cfg:3584 gps:3584 \
      id:64 tag:4 > old2
    pack 1066592 cfg:3584 $(each 7 rN:512) $(each 7 cN:4) gps:3584 log:1048576 trips:7168 \
      tag:4 id:64 > new2

Each pair has 20 blocks, all of which move, and far more than 256 bytes of scratch. So the README's
figures apply, "however narrow the gaps and however odd the offsets". The first two are the owner's,
from the tickets in c4bc430 and 346027e.

| Arguments | The README's figure | At most | Printed |
|-|-|-|-|
| `old1 new1 --scratch 4096` | 10 × (20 + 1069088 ÷ 4096) | 2,810 | **4,097** |
| the same, `--max-copy 4096` | that + 3 × 1069088 ÷ 4096 | 3,593 | **4,097** |
| `old2 new2 --scratch 7168 --resumable` | 20 × (20 + 1066592 ÷ 7168) | 3,375 | **4,086** |
| the same, `--max-copy 65536` | that + 3 × 1066592 ÷ 65536 | 3,424 | **4,086** |

- Each exits with 0, and gives no warning. The first and third were run on real bytes, and every
  block arrived. About half of their steps copy 4 bytes.
- The figures can be met. With half of the scratch, the first takes 2,362 steps and the third 2,370,
  and those programs fit the whole allowance too.
- It isn't just one allowance. The first pair is over with 3500, 3800 and 4000 too, and the second
  with 7000. With 4100, the first takes 614 steps, and with 4128 it takes 32.
- It grows with the log. At 256 MB, the first takes 1,040,442 steps, where 655,610 are allowed.
- These layouts were built by hand. Searches of 670,000 others reached only 75% of the plain
  figure and 73% of the resumable one, so drawn layouts aren't likely to show it. The README's "about
  two thirds" and "a little over half", for a search, are too low either way.

### What else was tried
- 102,000 layouts of up to 300 blocks, with many equal sizes, that were shuffled, sorted, dealt into
  two piles, reversed or barely changed. They were plain or resumable, with a copy limit or none,
  and scaled up as far as 2^56. Each was planned, and had the right alignment, limit, cost and parked
  bytes. Sampled bytes of `--locate` were traced back through the listing to where they started.
- 163,000 layouts of up to 6 blocks with no scratch, and a gap of 4 KB or more in the new layout.
  None took over 4.4 × (blocks that move + bytes that move ÷ that gap) steps.
- Up to 10,000 shuffled blocks in up to 1 GB (see below).
- Latin-1, UTF-16, NULs, Ctrl-Z, a no-break space, signed, Arabic and 65-bit numbers, a layout that's
  given twice in one file, an empty region, `-` and a folder as files, and other ways to write
  options.

### For the owner to decide
The six gaps above still stand. The README names this one too:

7. **With many blocks, a listing can be longer than the region.** For shuffled blocks of
   random sizes in a full region, the steps grow with blocks × bytes ÷ allowance. In 1 GB with 64 KB
   of scratch, 50 blocks take 110,532 steps, 1,000 take 1,403,759, and 10,000 weren't done in 40
   seconds. In 64 MB with 256 bytes, 1,000 blocks take 17,543,029 steps, 109 seconds and 1.5 GB of
   memory, for a listing of 1.2 GB. The README gives no figure past 20 blocks, and says to look at
   the number of steps, but that's only printed at the end. Does any recorder have so many blocks?
