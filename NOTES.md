# Notes

## Rules that must always hold
1. No step overwrites the only copy of a byte that's still needed, and every block ends intact at
   its target.
2. A block that's already in place is never written.
3. No byte is parked twice, and bytes are parked only when every block that hasn't wholly arrived is
   obstructed: its target holds the only copy of a byte of another block. With `--resumable`, a byte
   of its own that hasn't arrived counts too. With `--max-copy`, this holds before each part of a
   park.
4. Every step stays inside the region and the scratch allowance, and copies no more than any
   `--max-copy`.
5. The printed program is the one that was verified, and its printed cost is the bytes that it copies.
6. A move is called impossible only if no program of copies could make it. Any other can be planned
   with any copy limit or none, given the memory to hold its steps.
7. A number that might be hex without its `0x`, because it's padded with zeros, never yields a
   program, or the places of `--locate`.
8. In a resumable program, every step is `forward`, and no step's destination overlaps its source.
   However often and wherever the power is cut, one that goes on from its count ends with every
   block intact at its target.
9. The places of `--locate` give the region, allowance and copy limit that they're for, and hold
   every block whole, whatever the unfinished step did to its destination.
10. A program keeps to the figure for steps that applies to it, as README.md gives them.

## Other rules
- The same layouts, allowance, copy limit and choice of `--resumable` always give the same program.
- When no block can move whole, a free stretch of a target is widened by parking the bytes beside
  it, if there's room for all of them or for enough to double it. Otherwise it's filled as it is.
  Parking less would cost fewer bytes, but could take a step for every byte.
- Bytes are parked in the first of these that would hold the most of them: what's free of the new
  layout's widest gap, with `--resumable` the widest stretch that's free in both layouts, and
  scratch. A sliding block has a fourth choice, the widest stretch that's free at the time, even on
  another block's target. Nothing else moves until its slide is over.
- With `--resumable`, up to half of the room is kept from cycles if a block would slide faster
  through it. So a cycle can take more steps, or use scratch while part of the region is free.
- When a program is planned again, no stretch is widened past a half, and so on down to a sixth, of
  the room that isn't kept for slides.
- A copy limit has no say in which plan is kept, or in how much room is kept for slides.
- A COUNT that's badly written, or has no `--resumable`, exits with 2 even if the move is
  impossible. One that's only too large exits with 1 then, since there's no number of steps.
