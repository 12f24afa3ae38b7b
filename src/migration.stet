// A migration pairs each block's old place with its new one, and knows which moves obstruct which.
import ./layout { Block, Layout }

pub data Move { name: Text, from: Size, to: Size, size: Size }

pub fn Move.is_in_place(self) -> Bool { @from == @to }

// The most bytes that one step may copy.
pub type CopyLimit = Size where it >= 1

pub type Migration {
  pub readonly region_size: Size,
  pub readonly scratch_size: Size,
  pub readonly is_resumable: Bool,      // Whether the program has to survive a power cut.
  pub readonly copy_limit: CopyLimit?,  // None if a step may be of any length.
  pub readonly moves: List<Move>,       // One for each block, in order of target.
  pub readonly by_source: List<Size>,   // The indexes of the moves, in order of source.
}
  claim every move in @moves {
    move.size > 0 and max(move.from, move.to) + move.size <= @region_size
  }
  claim targets_lie_in_order(@moves)
  claim sources_lie_apart(@moves)
  claim lists_by_source(@by_source, @moves)

pub spec fn is_source(moves: [Move], at: Int) -> Bool {
  any move in moves { move.from <= at < move.from + move.size }
}

pub spec fn is_target(moves: [Move], at: Int) -> Bool {
  any move in moves { move.to <= at < move.to + move.size }
}

pub spec fn targets_lie_in_order(moves: [Move]) -> Bool {
  every j in 0..moves.size {
    every i in 0..j { moves[i].to + moves[i].size <= moves[j].to }
  }
}

pub spec fn sources_lie_apart(moves: [Move]) -> Bool {
  every j in 0..moves.size {
    every i in 0..j {
      moves[i].from + moves[i].size <= moves[j].from
        or moves[j].from + moves[j].size <= moves[i].from
    }
  }
}

spec fn lists_by_source(indexes: [Size], moves: [Move]) -> Bool {
  (every index in indexes { index < moves.size })
    and (every index in 0..moves.size {
      any listed in indexes { listed == index }
    })
    and every j in 0..indexes.size {
      every i in 0..j {
        moves[indexes[i]].from + moves[indexes[i]].size <= moves[indexes[j]].from
      }
    }
}

spec fn Move.starts_in(self, start: Int, end: Int) -> Bool { start < @from + @size and @from < end }

spec fn Move.starts_as(self, block: Block) -> Bool {
  @name == block.name and @from == block.offset and @size == block.size
}

spec fn Move.ends_as(self, block: Block) -> Bool {
  @name == block.name and @to == block.offset and @size == block.size
}

// The moves are the blocks of both layouts, each once, with its own offsets and size.
pub spec fn Migration.goes_between(self, before: Layout, after: Layout) -> Bool {
  before.region_size == @region_size
    and after.region_size == @region_size
    and after.blocks.size == @moves.size
    and (every i, move in @moves { move.ends_as(after.blocks[i]) })
    and (every move in @moves {
      any block in before.blocks { move.starts_as(block) }
    })
    and (every block in before.blocks {
      any move in @moves { move.starts_as(block) }
    })
}

// Each of these blocks is in `others` too, with the same size.
spec fn are_all_in(blocks: [Block], others: [Block]) -> Bool {
  every block in blocks {
    any other in others { other.name == block.name and other.size == block.size }
  }
}

pub type Mismatch =
  | regions(Size, Size)
  | only_in_old(Text)
  | only_in_new(Text)
  | sizes(Text, Size, Size)

pub fn Mismatch.message(self) -> Text {
  match self {
    :regions(was, now) => "the region's size is {was} in the old layout, but {now} in the new one"
    :only_in_old(name) => "{name} is only in the old layout (to discard it, remove it there too)"
    :only_in_new(name) => "{name} is only in the new layout"
    :sizes(name, was, now) => "{name}'s size is {was} in the old layout, but {now} in the new one"
  }
}

pub fn Migration.new(
  before: Layout,
  after: Layout,
  scratch_size: Size,
  is_resumable: Bool = false,
  copy_limit: CopyLimit? = none,
) -> Migration {
  claim if succeeds {
    result.goes_between(before, after)
      and result.scratch_size == scratch_size
      and result.is_resumable == is_resumable
      and result.copy_limit == copy_limit
  }

  claim succeeds
    == (before.region_size == after.region_size
      and are_all_in(before.blocks, after.blocks)
      and are_all_in(after.blocks, before.blocks))

  if before.region_size != after.region_size {
    fail Mismatch.regions(before.region_size, after.region_size)
  }

  var indexes = Map<Str, Size>()
  for index, block in after.blocks {
    invariant every i in 0..index { indexes.get(after.blocks[i].name) == i }
    invariant every name, i in indexes { i < index and after.blocks[i].name == name }

    indexes[block.name] = index
  }

  var sources = List<Size?>.filled(after.blocks.size, none), by_source = List<Size>()
  for paired, block in before.blocks {
    invariant by_source.size == paired
    invariant every k, i in by_source { indexes.get(before.blocks[k].name) == i }
    invariant every i, source in sources {
      if source is some(from) {
        any was in before.blocks[..paired] {
          was.name == after.blocks[i].name
            and was.size == after.blocks[i].size
            and was.offset == from
        }
      }
    }

    invariant every was in before.blocks[..paired] {
      indexes.get(was.name) is some(i)
        and sources[i] == was.offset
        and after.blocks[i].size == was.size
    }

    index = indexes.get(block.name) else fail Mismatch.only_in_old(block.name)
    new_size = after.blocks[index].size
    if new_size != block.size { fail Mismatch.sizes(block.name, block.size, new_size) }
    sources[index] = block.offset
    by_source.push(index)
  }

  var moves = List<Move>()
  for index, block in after.blocks {
    invariant moves.size == index
    invariant every i, move in moves { move.ends_as(after.blocks[i]) and sources[i] == move.from }

    from = sources[index] else fail Mismatch.only_in_new(block.name)
    moves.push(Move { name: block.name, from, to: block.offset, size: block.size })
  }

  Migration {
    region_size: after.region_size,
    scratch_size,
    is_resumable,
    copy_limit,
    moves,
    by_source,
  }
}

// Returns the indexes of the moves whose blocks start out with a byte in `start..end`.
pub fn Migration.sources_in(self, start: Int, end: Int) -> [Size] {
  claim every index: Size {
    result.has(index) == (index < @moves.size and @moves[index].starts_in(start, end))
  }

  first = @by_source.partition_point(i => @moves[i].from + @moves[i].size <= start)
  count = @by_source[first..].partition_point(i => @moves[i].from < end)
  @by_source[first..first + count]
}

// Returns the indexes of the other moves whose blocks start out on this one's target.
pub fn Migration.obstructions(self, index: Size) -> List<Size> {
  require index < @moves.size
  spec target = @moves[index]
  claim every other: Size {
    result.has(other)
      == (other != index
        and other < @moves.size
        and @moves[other].starts_in(target.to, target.to + target.size))
  }

  move = @moves[index]
  @sources_in(move.to, move.to + move.size).filter(other => other != index)
}
