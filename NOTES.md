# Notes

## Open questions
None.

## Rules that must always hold
1. No step overwrites the only copy of a byte that's still needed.
2. Every block ends intact at its target.
3. A block that's already in place is never written.
4. Bytes are parked only when every block that hasn't wholly arrived is obstructed: its target holds
   the only copy of a byte of another block. With `--resumable`, a byte of its own that hasn't
   arrived counts too. With `--max-copy`, this holds before each part of a park.
5. Every step stays inside the region and the scratch allowance.
6. The printed program is the one that was verified, and its printed cost is the bytes that it copies.
7. A move is called impossible only if no program of copies could make it.
8. A number that might be hex without its `0x`, because it's padded with zeros, never yields a
   program, or the places of `--locate`.
9. No byte is parked twice.
10. In a resumable program, no step's destination overlaps its source, and every step is `forward`.
11. However often and wherever the power is cut, a resumable program that goes on from its count
    ends with every block intact at its target.
12. Whatever the unfinished step did to its destination, the places that `--locate` gives hold every
    block whole.
13. With `--max-copy`, no step copies more than the limit.
14. A move that can be planned without a copy limit can be planned with any limit, given the memory
    to hold its steps.
15. The places of `--locate` always give the region, allowance and copy limit that they're for.
16. A program keeps to the figure for steps that applies to it, as README.md gives them.

## Other rules
- If no blocks obstruct each other in a cycle, each block that moves takes exactly one copy. With
  `--resumable`, it takes at most its size ÷ its distance, rounded up, and is parked only if that
  saves steps. With `--max-copy`, it can take more, but parking still has to save steps.
- The parts of a `forward` copy go from its lowest bytes up, and those of a `backward` one from its
  highest down. The short part is the last.
- With `--max-copy`, a program is the one without it, cut into parts. The one exception is a
  resumable slide's park, if its parts would break rule 4 or save no steps. The block then parks
  only what one step can carry, or moves directly if that saves no steps either.
- When no block can move whole, a free stretch of a target is widened by parking the bytes beside
  it, if there's room for all of them or for enough to double it. Otherwise it's filled as it is.
  Parking less would cost fewer bytes, but could take a step for every byte.
- If a program would pass its figure for steps, it's planned again with no stretch widened past a
  half, and so on down to a sixth, of the room that isn't kept for slides. The shortest is kept, and
  the copy limit has no say in that. So more scratch can give a longer program, and some of it may
  go unused.
- Bytes are parked in what's free of the new layout's widest gap, unless scratch would hold more of
  them. With `--resumable`, the widest stretch that's free in both layouts comes between those two.
- A sliding block is parked in the widest stretch that's free at the time, even on another block's
  target, if that would hold more than any of those. Nothing else moves until its slide is over.
- With `--resumable`, up to half of the room is kept from cycles if a block would slide faster
  through it. So a cycle can take more steps, or use scratch while part of the region is free.
  A copy limit doesn't change what's kept.
- The same layouts, allowance, copy limit and choice of `--resumable` always give the same program.
- A COUNT that's badly written, or has no `--resumable`, exits with 2 even if the move is
  impossible. One that's only too large exits with 1 then, since there's no number of steps.
