import ./layout
import ./locator
import ./planner
import ./program { Direction, Kind }
import ./samples { pictured, random_migration, with_limit }
import ./verifier

fn listing(migration: Migration) -> Text {
  var bytes = List<u8>()
  write(verifier.verify(migration, planner.plan(migration)), part => bytes.extend(part))
  bytes.into_text() else panic("a listing is text")
}

test "lists the obstructions, the steps and the cost" {
  expect listing(pictured("zaaabccdd.", "zbccaaa.dd", scratch: 4)) == """
    # region 10 bytes, scratch allowance 4 bytes
    # z stays at 0
    # b goes from 4 to 1, obstructed by a
    # c goes from 5 to 2, obstructed by a
    # a goes from 1 to 4, obstructed by b, c
    # d goes from 7 to 8
    move   region+7   region+8   2  backward # d
    park   region+4   scratch+0  3  forward  # makes room for a
    move   region+1   region+4   3  forward  # a
    unpark scratch+0  region+1   1  forward  # b
    unpark scratch+1  region+2   2  forward  # c
    # cost: 11 bytes in 5 steps
    # parked: 3 bytes
    # scratch used: 3 bytes
    # verified on labeled memory

    """
}

test "the scratch used is the most that's ever needed, though the last park is smaller" {
  text = listing(pictured("aaabbb", "bbbaaa", scratch: 2))
  expect text.contains("\n# parked: 3 bytes\n# scratch used: 2 bytes\n")
}

test "bytes that are parked in a gap use no scratch" {
  text = listing(pictured("aabb..", "bbaa..", scratch: 9))
  expect text.contains("\n# parked: 2 bytes\n# scratch used: 0 bytes\n")
}

fn read_address(word: Str, migration: Migration) -> Int? {
  (space, offset) = word.cut('+')
  number = try (try offset).parse_digits(10)
  match space {
    "region" if number < migration.region_size => number
    "scratch" => migration.region_size + number
    else => none
  }
}

fn expect_to_read_back(migration: Migration) {
  steps = planner.plan(migration)
  text = listing(migration)
  lines = text.lines().filter(line => not line.starts_with("#"))
  expect lines.size == steps.size

  var cost = 0, parked = 0, scratch_written = Set<Int>()
  for i, line in lines {
    words = line.words().list()
    expect Kind.from_name(words[0]) == steps[i].kind
    expect read_address(words[1], migration) == steps[i].from
    expect read_address(words[2], migration) == steps[i].to
    expect words[3].to_int() == steps[i].size
    expect Direction.from_name(words[4]) == steps[i].direction
    expect words[5] == "#" and words.last() == migration.moves[steps[i].block].name[..]
    for at in steps[i].to..steps[i].to + steps[i].size {
      cost += 1
      if words[0] == "park" { parked += 1 }
      if words[2].starts_with("scratch") { scratch_written.add(at) }
    }
  }

  expect text.contains("\n# cost: {cost} byte")
  expect text.contains(" in {lines.size} step")
  expect text.contains("\n# parked: {parked} byte")
  expect text.contains("\n# scratch used: {scratch_written.size} byte")
}

test "the printed steps are the verified ones, and the summary adds them up" (seed: Int) {
  expect_to_read_back(random_migration(seed)) catch planner.Impossible(_) {}
}

test "each part of a copy is printed and counted as a step" (seed: Int) {
  expect_to_read_back(with_limit(random_migration(seed), each(1, 3))) catch planner.Impossible(_) {}
}

test "the heading gives each block's offsets, and the blocks in its way" (seed: Int) {
  migration = random_migration(seed)
  text = listing(migration) catch planner.Impossible(_) { return }
  lines = text.lines()
  for index, move in migration.moves {
    in_the_way = migration.moves
      .filter(other => {
        other != move and other.from < move.to + move.size and move.to < other.from + other.size
      })
      .sorted_by(other => other.from)
      .map(other => other.name)

    travel = "# {move.name} goes from {move.from} to {move.to}"
    expect lines[index + 1]
      == if move.from == move.to {
        "# {move.name} stays at {move.to}"
      } else if in_the_way.is_empty() {
        travel
      } else {
        "{travel}, obstructed by {in_the_way.join(", ")}"
      }
  }
}

expect listing(pictured("a.", ".a")).contains("\n# cost: 1 byte in 1 step\n")

test "a long listing loses nothing between its parts" {
  before = layout.parse("region 2000\na 0 1000\nb 1000 1000")
  after = layout.parse("region 2000\nb 0 1000\na 1000 1000")
  expect_to_read_back(Migration(before, after, 1))
}

fn places(migration: Migration, count: Size) -> Text {
  var bytes = List<u8>()
  located = locator.locate(verifier.verify(migration, planner.plan(migration)), count)
  write_places(located, part => bytes.extend(part))
  bytes.into_text() else panic("places are text")
}

test "the places begin with the listing's first line, which gives every option's value" (
  seed: Int,
) {
  unlimited = random_migration(seed, resumable: true)
  limit = each(0, 1, 3, 1000)
  migration = if limit == 0 { unlimited } else { with_limit(unlimited, limit) }
  total = (planner.plan(migration) catch _ { return }).size
  count = seed.floor_mod(total + 1)
  text = places(migration, count)
  lines = text.lines()
  expect lines[0] == listing(migration).lines()[0]
  expect lines[1] == "# steps finished: {count} of {total}"

  var values: List<Int> = [migration.region_size, migration.scratch_size]
  if limit > 0 { values.push(limit) }
  expect lines[0].words().filter_map(word => word.to_int()) == values
}
