# Notes

## Open questions
- **Does the number of steps matter, or only the bytes?** The spec's cost is bytes, so the planner
  doesn't search for a short program, and doesn't stop at any length. Reversing four blocks of 4096
  bytes, 16 bytes, 16 MB and 4100 bytes, in a full region with 8 KB of scratch, takes 4.2 million
  steps. Parking 12 more bytes would take 5, and keep every rule that must hold. The planner could
  try several parks and keep the best, which is slower, or refuse a program above a given length.
- **May a block be added, dropped or resized?** The spec speaks only of moving blocks, so all three
  are refused. Guessing that a block is dead could destroy it.
- **Does a program have to survive a power cut?** The spec doesn't ask for that, so we assume that
  it runs to its end. If it doesn't, blocks are left in pieces, and running it again from the top
  destroys data. Resuming would need a saved position, scratch that survives the cut, and no step
  that overlaps its own source.

## Rules that must always hold
1. No step overwrites the only copy of a byte that's still needed.
2. Every block ends intact at its target.
3. A block that's already in place is never written.
4. Bytes are parked only when every block that hasn't wholly arrived is obstructed: its target holds
   the only copy of a byte of another block.
5. Every step stays inside the region and the scratch allowance.
6. The printed program is the one that was verified, and its printed cost is the bytes that it copies.
7. A move is called impossible only if no program of copies could make it.
8. A number that might be hex without its `0x`, because it's padded with zeros, never yields a
   program.
9. No byte is parked twice.

## Other rules
- If no blocks obstruct each other in a cycle, each block that moves takes exactly one copy.
- A park takes all that's in one piece's way, or as much of it as fits. Parking one byte for each
  cycle would cost fewer bytes, but could take a step for every byte.
- Bytes are parked in the new layout's widest gap, unless scratch would hold more of them.
- The same layouts and allowance always give the same program.
