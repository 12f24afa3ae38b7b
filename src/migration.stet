// A migration pairs each block's old place with its new one, and knows which moves obstruct which.
import ./layout { Layout }

pub data Move { name: Text, from: Size, to: Size, size: Size }

pub fn Move.is_in_place(self) -> Bool { @from == @to }

pub type Migration {
  pub readonly region_size: Size,
  pub readonly scratch_size: Size,
  pub readonly moves: List<Move>,      // One for each block, in order of target.
  pub readonly by_source: List<Size>,  // The indexes of the moves, in order of source.
}

pub type Mismatch =
  | regions(Size, Size)
  | only_in_old(Text)
  | only_in_new(Text)
  | sizes(Text, Size, Size)

pub fn Mismatch.message(self) -> Text {
  match self {
    :regions(was, now) => "the region's size is {was} in the old layout, but {now} in the new one"
    :only_in_old(name) => "{name} is only in the old layout (to discard it, remove it there too)"
    :only_in_new(name) => "{name} is only in the new layout"
    :sizes(name, was, now) => "{name}'s size is {was} in the old layout, but {now} in the new one"
  }
}

pub fn Migration.new(before: Layout, after: Layout, scratch_size: Size) -> Migration {
  if before.region_size != after.region_size {
    fail Mismatch.regions(before.region_size, after.region_size)
  }

  var indexes = Map<Str, Size>()
  for index, block in after.blocks { indexes[block.name] = index }

  var sources = List<Size?>.filled(after.blocks.size, none), by_source = List<Size>()
  for block in before.blocks {
    index = indexes.get(block.name) else fail Mismatch.only_in_old(block.name)
    new_size = after.blocks[index].size
    if new_size != block.size { fail Mismatch.sizes(block.name, block.size, new_size) }
    sources[index] = block.offset
    by_source.push(index)
  }

  var moves = List<Move>()
  for index, block in after.blocks {
    from = sources[index] else fail Mismatch.only_in_new(block.name)
    moves.push(Move { name: block.name, from, to: block.offset, size: block.size })
  }

  Migration { region_size: after.region_size, scratch_size, moves, by_source }
}

// Returns the indexes of the moves whose blocks start out with a byte in `start..end`.
pub fn Migration.sources_in(self, start: Int, end: Int) -> [Size] {
  first = @by_source.partition_point(i => @moves[i].from + @moves[i].size <= start)
  count = @by_source[first..].partition_point(i => @moves[i].from < end)
  @by_source[first..first + count]
}

// Returns the indexes of the other moves whose blocks start out on this one's target.
pub fn Migration.obstructions(self, index: Size) -> List<Size> {
  move = @moves[index]
  @sources_in(move.to, move.to + move.size).filter(other => other != index)
}
