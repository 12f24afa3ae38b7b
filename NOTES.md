# Notes

## Open questions
- **Is "no direct move can proceed" about bytes or about whole blocks?** We take the stricter
  reading, which satisfies both: nothing is parked while even one byte could go straight to its
  target. That has a price. If the only free space is a few bytes wide, blocks can be threaded
  through it a few bytes a step, though parking a whole block would make a far shorter program.
- **May a block be added, dropped or resized?** The spec speaks only of moving blocks, so all three
  are refused. Guessing that a block is dead could destroy it.
- **Does a program have to survive a power cut?** The spec doesn't ask for that, so we assume that
  it runs to its end.

## Rules that must always hold
1. No step overwrites the only copy of a byte that's still needed.
2. Every block ends intact at its target.
3. A block that's already in place is never written.
4. Bytes are parked only when no direct move can proceed.
5. Every step stays inside the region and the scratch allowance.
6. The printed program is the one that was verified, and its printed cost is the bytes that it copies.
7. A move is called impossible only if no program of copies could make it.

## Other rules
- If no blocks obstruct each other in a cycle, each block that moves takes exactly one copy.
- A park takes all that's in one piece's way, or as much of it as fits. Parking one byte for each
  cycle would cost fewer bytes, but could take a step for every byte.
- Bytes are parked in the new layout's widest gap, unless scratch would hold more of them.
- The same layouts and allowance always give the same program.
