# relayout

Plans the copies that turn one arrangement of blocks into another, inside a nearly full region. It
verifies the plan on labeled memory, and then prints it with its cost in bytes.

    stet build
    tmp/main examples/old.layout examples/new.layout --scratch 1024

That prints:

    # region 4096 bytes, scratch allowance 1024 bytes
    # boot stays at 0
    # config goes from 2304 to 256, obstructed by trips
    # faults goes from 1792 to 512, obstructed by trips
    # trips goes from 256 to 1024, obstructed by faults, config
    # gps goes from 2560 to 2688
    move   region+2560  region+2688  1408 backward # gps
    park   region+1792  scratch+0    768  forward  # makes room for trips
    move   region+256   region+1024  1536 backward # trips
    unpark scratch+512  region+256   256  forward  # config
    unpark scratch+0    region+512   512  forward  # faults
    # cost: 4480 bytes in 5 steps
    # parked: 768 bytes
    # scratch used: 768 bytes
    # verified on labeled memory

## Layouts

    region 4096
    # name  offset  size
    boot    0       256
    trips   256     1536
    faults  1792    512
    config  2304    256
    gps     2560    1408

Both layouts have to give the same region size, and the same blocks with the same sizes, in any
order. A name is one word, a block has at least one byte, and `#` begins a comment. Numbers go up to
2^56, in decimal or `0x` hex. `--scratch` is how many bytes outside the region may be used, and is 0
by default.

## Programs

Each line that isn't a comment is a copy, `KIND FROM TO SIZE DIRECTION`. Run them in order. A
`forward` copy starts with its lowest byte and a `backward` one with its highest. A `move` takes
bytes straight to their target, a `park` puts them aside, and an `unpark` takes them on from there.
A listing that doesn't end with the `# verified` line was cut short.

The cost is the bytes copied: once for each byte that has to move, and once more if it's parked.
One spare byte, in a gap or in scratch, is enough for any plan.

| Exit code | Meaning |
|-|-|
| 0 | The program was verified and printed. |
| 1 | No program exists: blocks have to move, the region is full and there's no scratch. |
| 2 | A layout or an option is wrong, or a file can't be read. |
| 3 | The output couldn't be written. |

Time and memory depend on the number of blocks and steps, and not on the region's size. A step takes
a few microseconds and about 100 bytes, so shuffling 50 blocks in a full 1 GB region with 64 KB of
scratch takes a second. But nothing is parked while any byte can move directly, so a narrow gap, or
offsets that differ by only a few bytes, can force a step for every byte or two. A gigabyte moved
that way won't fit in memory. Blocks that are aligned to N bytes, in offset and size, with a region
and an allowance that are too, move at least N bytes a step.

## What's proved, and what isn't

The planner isn't proved. Instead, **every plan is checked on every run**, and if one ever failed,
the command would panic without printing it. **The check is proved:** any program that it accepts,
when it's run a byte at a time in its stated directions,

- leaves every block intact at its target,
- so never overwrites the only copy of a block's byte,
- never writes to a block that's already in place, and
- stays inside the region and the scratch allowance.

That bytes are parked only when no direct move can proceed is checked on every run too, but that
part of the check is only tested.

These are only tested: reading and pairing the layouts, that a plan is found whenever one exists,
and that the printed steps, obstructions and cost are right. The tests compare with a byte-by-byte
model, on every arrangement of a few small blocks and on random ones, and test/replay.py runs large
printed programs on real bytes.
