# relayout

relayout is a command for firmware engineers who have to rearrange a device's saved data in place.
Say that new firmware for a truck's recorder expects its blocks of data at different offsets, and
the *region* of memory that holds them is too full for a second copy. You give relayout the old
layout, the new one, and how many bytes of *scratch* it may use outside the region. It prints a
*program*: a list of copies, in an order that loses no byte, for your firmware to run. It never
touches the device itself.

Every program is checked before it's printed, and that check is proved to be right. That a program
is found, and how short it is, are only tested. "What's proved, and what isn't" has the details.

## A first run

With the Stet toolchain installed, run this in the project's top folder. It builds the command, and
plans a move between the two layouts in examples/, with 1024 bytes of scratch.

    stet build
    tmp/main examples/old.layout examples/new.layout --scratch 1024

The second command prints:

    # region 4096 bytes, scratch allowance 1024 bytes
    # boot stays at 0
    # config goes from 2304 to 256, obstructed by trips
    # faults goes from 1792 to 512, obstructed by trips
    # trips goes from 256 to 1024, obstructed by faults, config
    # gps goes from 2560 to 2688
    move   region+2560  region+2688  1408 backward # gps
    park   region+1792  scratch+0    768  forward  # makes room for trips
    move   region+256   region+1024  1536 backward # trips
    unpark scratch+512  region+256   256  forward  # config
    unpark scratch+0    region+512   512  forward  # faults
    # cost: 4480 bytes in 5 steps
    # parked: 768 bytes
    # scratch used: 768 bytes
    # verified on labeled memory

Here gps moves first, since nothing is in its way. Then trips, faults and config are in each other's
way, which is a *cycle*. So two of them are *parked* in scratch while the third moves.

The whole command line is:

    tmp/main OLD NEW [--scratch BYTES] [--max-copy BYTES] [--resumable [--locate COUNT]]

## Layouts

A layout is a text file that gives the region's size, and then a line for each block. This is
examples/old.layout:

    region 4096
    # name  offset  size
    boot    0       256
    trips   256     1536
    faults  1792    512
    config  2304    256
    gps     2560    1408

Both layouts have to give the same region size, and the same blocks with the same sizes, in any
order, so a block can't be added, dropped or resized. A name is one word, a block has at least one
byte, and `#` begins a comment. Lines have to end with LF or CR LF. `--scratch` is how many bytes
outside the region may be used, and is 0 by default.

Numbers go up to 2^56, in decimal or `0x` hex, both in a layout and in an option. A decimal number
that's padded with zeros, such as `00000100`, is refused, since it might be hex from a linker map.
But **hex with neither `0x` nor padding is read as decimal,** unless it has a letter and so is
refused. If you write `1000` for `0x1000`, you get a verified program that copies the wrong bytes.

List everything that has to be kept, even if it doesn't move. Any other byte counts as free, and may
be overwritten.

## Programs

Each line that isn't a comment is a copy, `KIND FROM TO SIZE DIRECTION`. Run them in order. A
`forward` copy starts with its lowest byte and a `backward` one with its highest. A `move` takes
bytes straight to their target, a `park` puts them aside, and an `unpark` takes them on from there.
A listing that doesn't end with the line `# verified on labeled memory` was cut short. A program
has to run to its end. One that's interrupted can't be run again from the top, and destroys data
unless it was planned with `--resumable`.

The cost is the bytes copied: once for each byte that has to move, and once more if it's parked. No
byte is parked twice, and none is parked while a block that has to move has no other in its way. If
there's no cycle, each block that moves takes exactly one copy, unless you give `--resumable` or
`--max-copy`. One spare byte, in a gap or in scratch, is enough for any plan.

| Exit code | Meaning |
|-|-|
| 0 | The program was verified, and it or the places of `--locate` were printed. |
| 1 | No program exists: blocks have to move, the region is full and there's no scratch. |
| 2 | A layout or an option is wrong, or a file can't be read. |
| 3 | The output couldn't be written. |
| 101 | The command found a bug in itself. Keep the files and options, and report it. |
| 102 | The machine ran out of memory, most likely because the program has too many steps. |
| 141 | The output's reader went away, as `head` does. |

With any code but 0, don't use what was printed. **After 102, ask for fewer steps:** raise or drop
`--max-copy`, or allow more scratch. Otherwise use a machine with more memory, at about 100 bytes a
step. Some systems kill the command instead, which a shell reports as 137.

## Surviving a power cut

`--resumable` plans for a recorder that keeps a count of finished steps. The count starts at 0, and
the recorder runs this at every start, before it uses any block:

    while count < number of steps:
        copy steps[count], from its beginning
        wait until those bytes are stored for good
        store count + 1

No step's destination overlaps its source, so a step that was cut can be run again. Every step is
`forward`, and the listing says `# resumable after a power cut` just above its last line. Never run
a listing without that line this way. It assumes that:

- **The count is somewhere that the program never writes:** outside the region and scratch, or in a
  block that's in the same place in both layouts. Bytes that are free in both may be overwritten.
- **A cut leaves the old count or the new one,** and the count is never stored before its step is.
- **A cut harms only the unfinished step's destination,** where it may leave any garbage. That
  isn't so if a write erases a whole page, and the destination covers only a part of it.
- **Scratch keeps its contents.** If yours is RAM, give `--scratch 0`.
- Nothing else writes to the region or to scratch until the last step is counted.

A block that overlaps its target is now in its own way, though "obstructed by" names only others. It
slides by its distance in each step, or is parked and unparked a part at a time. Parking wears the
memory. So if no blocks obstruct each other in a cycle, a block is parked only if that saves steps,
and with no copy limit it takes at most its size ÷ its distance in steps, rounded up.

### Getting the blocks back

If a recorder never starts again, give its count to `--locate`, which prints where every byte is in
place of the listing:

    tmp/main examples/old.layout examples/new.layout --scratch 1024 --resumable --locate 6

    # region 4096 bytes, scratch allowance 1024 bytes
    # steps finished: 6 of 12
    boot 0 256 region+0
    config 0 256 scratch+256
    faults 0 256 region+1792
    faults 256 256 scratch+0
    trips 0 1024 region+256
    trips 1024 512 region+2048
    gps 0 1408 region+2688
    # verified on labeled memory

Each piece is `NAME OFFSET-IN-BLOCK SIZE ADDRESS`. Read a block's pieces in order from a dump of the
region and scratch, and it's whole, whatever the unfinished step did. The count is written like any
other number, and runs from 0 to the number of steps.

**`--locate` needs the layouts, the allowance, any `--max-copy` and the version of relayout that made
the program.** It plans the program again, and never sees the dump. With anything else it can print
wrong places, and still call them verified. So keep all of those with each program that you ship.

The places begin with the first line of the listing that they're for. **Compare that line, and the
number of steps, with the listing that was shipped.** If either differs, the places are for another
program, so don't use them. A match doesn't prove that the layouts or the version are the same.

## Limiting the length of a copy

`--max-copy BYTES` is for a recorder that has to feed its watchdog between steps. It goes with any
of the other options, and no step then copies more than BYTES, which is written like any other
number and is at least 1. With `--max-copy 4`, a block of 10 bytes that goes from 0 to 12 takes:

    # region 24 bytes, scratch allowance 0 bytes, copy limit 4 bytes
    # log goes from 0 to 12
    move   region+0   region+12  4  forward  # log
    move   region+4   region+16  4  forward  # log
    move   region+8   region+20  2  forward  # log
    # cost: 10 bytes in 3 steps
    # parked: 0 bytes
    # scratch used: 0 bytes
    # verified on labeled memory

A longer copy is done in parts: BYTES at a time, and then what's left. So a copy of N bytes takes
N ÷ BYTES steps, rounded up. A `forward` copy's parts start from its lowest bytes, and a `backward`
one's from its highest. Each part has the copy's kind, direction and comment, and counts as a step
in the summary, for the recorder's count and for `--locate`. If no copy is too long, only the
listing's first line changes.

**If a write erases a whole page, a limit that's below the page's size, or isn't a multiple of it,
is unsafe.** One page is then written in two steps or more. A power cut in a later one loses what an
earlier one wrote, and that step is never run again. The command doesn't know the page's size, so it
gives no warning, and still says "resumable after a power cut". For example, a block of 4096 bytes
that goes from 0 to 4096 with `--resumable --max-copy 2048` writes one 4 KB page in two steps. On
such memory, make the limit, every offset and size, the region and the allowance multiples of the
page's size, and start the region and scratch on a page. Every step then writes whole pages.

One kind of copy isn't always cut. In a resumable program, a sliding block's park goes in parts only
if that still saves steps, and no block could move before the last part. Otherwise the block parks
what one step can carry, or slides directly if that saves no steps either. So there a limit can
change what's parked, and the cost.

## How long a program is

With up to 20 blocks and at least 256 bytes of room, a program keeps to these figures, however
narrow the gaps and however odd the offsets:

| Program | The most steps |
|-|-|
| Plain | 10 × (blocks that move + bytes that move ÷ room) |
| With `--resumable` | 20 × (blocks that move + bytes that move ÷ room) |
| Either, with `--max-copy BYTES` | Its figure above + 3 × bytes that move ÷ BYTES |

For a plain program, *room* is the scratch allowance. For a resumable one, it's the allowance or the
widest stretch that's free in both layouts, whichever is larger. If that program's blocks form no
cycle, its room is at least a quarter of the region's free bytes, wherever they lie, since a sliding
block can be parked in any bytes that are free at the time.

**The figures are tested on random layouts, and aren't proved.** If a first plan passes the plain or
the resumable figure, the command plans in ten other ways and prints the shortest. It would do so
with no warning even if that were over too, though no layout is known for which it is. The figure
for a copy limit isn't checked as the command runs.

**A program can come right up to its figure,** and needn't be the shortest there is. More scratch
can even give a longer program, and some of it may go unused.

Here is what's typical of a full shuffle of twenty blocks in 1 MB, with 256 bytes free and 4 KB of
room:

| Program | Steps | Cost, against the bytes that move | About one layout in a hundred |
|-|-|-|-|
| Plain | 700 | 1% more | Costs over 5% more |
| With `--resumable` | 750 | 1% more | Costs over 12% more, and as many take over 1,600 steps |

A copy limit of 4096 leaves that shuffle at about 700 steps. With 1024 it takes 1,400, and with 256
it takes 4,500.

**The 1% is only for a full shuffle, and other layouts can cost far more.** With three of the twenty
blocks reordered, the worst of 200 resumable programs cost 70% more. Swapping two equal blocks in a
full region parks all of one. In a resumable program, a lone 1 MB block that slides by 4 bytes
through 4 KB of room takes 512 steps, and costs 2 MB.

There's no figure for more blocks or less room, so **look at the number of steps** there. With no
room, that slide takes 262,144. With little or no scratch, a narrow gap can take a step for every
byte or two, and a gigabyte moved that way uses up the machine's memory before anything is printed.
With a thousand shuffled blocks and little scratch, a listing can be longer than the region.

Blocks that are aligned to N bytes, in offset and size, with a region and an allowance that are too,
move in aligned steps of at least N bytes, if any copy limit is aligned as well.

Time and memory depend on the number of blocks and steps, and not on the region's size. A step takes
a few microseconds and about 100 bytes, so shuffling 50 blocks in a full 1 GB region with 64 KB of
scratch takes about a tenth of a second. A program that has to be planned again takes longer.

No copy limit makes a move impossible, but every step is held in memory while it's verified. So 1 MB
a byte at a time takes a second, 1 GB in 64-byte steps takes 20 seconds and 1.4 GB, and 1 GB a byte
at a time would need over 80 GB. With less, it stops with exit code 102.

## What's proved, and what isn't

The planner's steps aren't proved. Instead, **every plan is checked on every run**, and if one ever
failed, the command would panic without printing it. **The check is proved.** Any program that it
accepts, when it's run a byte at a time in its stated directions,

- never overwrites the only copy of a block's byte, even partway through a step,
- leaves every block intact at its target,
- never writes to a block that's already in place,
- stays inside the region and the scratch allowance,
- copies no more than `--max-copy` in any step, if that's given,
- parks only when every block that hasn't wholly arrived is obstructed: its target holds the only
  copy of another block's byte (in a resumable program, its own bytes that haven't arrived count
  too),
- parks no byte twice, and
- takes every byte of a `move` or an `unpark` to its target, in the block that the step names.

With `--resumable`, any program that it accepts also

- has only `forward` steps, none of which writes to its own source, and
- leaves every block intact at its target, however often and wherever the power is cut, on a
  recorder that meets the assumptions under "Surviving a power cut".

**The places of `--locate` are checked on every run too, and that check is proved.** They give each
byte of each block once, and hold it at that count, whatever cuts came before and whatever the
unfinished step did to its destination, on such a recorder. That's for the program that `--locate`
plans from the files and options that you give it. Nothing checks that it's the one that the
recorder ran.

src/rules.stet, src/power_cuts.stet and src/locator.stet say each of those exactly. These are proved
too:

- **The blocks are the ones in your files.** A layout that's accepted has the region size and just
  the blocks that its text lists. They fit, don't overlap and have different names. Two layouts are
  paired just when they have the same region size and the same names with the same sizes, and each
  block then moves from its own offset in OLD to its own in NEW.
- **The checks use your options:** the allowance, any copy limit, `--resumable` and the count for
  `--locate`.
- **A decimal number that's padded with zeros is never accepted,** in a layout or in an option.
- **"No program exists" is true.** The planner says so just when a block has to move, the region is
  full and there's no scratch, whatever the copy limit. No program of copies inside the region could
  do it then.
- **A block's obstructions** are just the other blocks that start out on its target.
- **The figure for scratch used** reaches the highest byte of scratch that a step writes, and no
  further.
- **The gap that's chosen for parking** is the new layout's widest. Its use is only tested.

The proofs begin at the parsed command line and the text that was read, and stop before anything is
turned back into text. They assume that the program is run to its end, and that nothing else writes
to the region or to scratch meanwhile. They don't rule out a panic, or running out of memory. So
these are only tested:

- that a valid layout is accepted, and what a refusal says,
- that a line break other than LF or CR LF can't hide a block inside a comment,
- that the planner finishes, with a plan that passes the check, whenever a program exists, with
  any copy limit or none,
- how much it parks and how many steps it takes, that it uses that gap unless scratch would hold
  more, that a block takes one copy if there's no cycle, and that aligned blocks move in aligned
  steps,
- for a resumable program, a block's steps and parks if there's no cycle, and its use of the stretch
  that's free in both layouts, and of bytes that are free only for a while,
- how a copy limit cuts copies into parts, and that it changes nothing else, apart from how a
  sliding block is parked in a resumable program,
- that `--locate` finds places that pass the check, that each is where its bytes were last copied
  to, that pieces which follow on are joined, and that they begin with the listing's first line,
- that the printed text says what was verified, and that its cost and parked bytes add up, and
- the command line and the exit codes.

The tests compare with a byte-by-byte model, on every arrangement of a few small blocks and on
random ones. They read the listings back, and test/replay.py runs large ones on real bytes, with
cuts if they're resumable.

## Working on the code

`stet prove` checks the proofs, and `stet test --scripts` runs the tests. NOTES.md has the rules
that a change has to keep. In src/, main.stet reads two layouts into a migration, plans it, verifies
the steps and prints the listing. The planner is in these modules:

| Module | Its job |
|-|-|
| planner | Chooses among drafts of the plan. |
| drafts | Makes one draft, by filling each free stretch of a target in turn. |
| backlog, holes | Track what's left to move, and which free stretch comes next. |
| parking | Tracks where bytes can be parked. |
| slides | Moves a block that overlaps its target, in a resumable program. |
| limits | Keeps the chosen draft to a copy limit. |
