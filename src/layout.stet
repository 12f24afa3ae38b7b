// A layout says where each block lies in the region. This module reads one from text:
//
//     region 4096
//     # name  offset  size
//     trips   0       0x400

pub data Block { name: Text, offset: Size, size: Size }

pub fn Block.end(self) -> Int { @offset + @size }

pub type Layout { pub readonly region_size: Size, pub readonly blocks: List<Block> }
  claim every block in @blocks { block.size > 0 and block.offset + block.size <= @region_size }
  claim lie_in_order(@blocks)
  claim have_different_names(@blocks)

// Each block ends before any later one starts, so none overlap.
pub spec fn lie_in_order(blocks: [Block]) -> Bool {
  every j in 0..blocks.size {
    every i in 0..j { blocks[i].offset + blocks[i].size <= blocks[j].offset }
  }
}

pub spec fn have_different_names(blocks: [Block]) -> Bool {
  every j in 0..blocks.size {
    every i in 0..j { blocks[i].name != blocks[j].name }
  }
}

pub type Problem =
  | no_region
  | bad_line
  | bad_line_ending
  | bad_number(Text)
  | padded_number(Text)
  | unprintable_name
  | repeated_name(Text)
  | empty_block(Text)
  | outside_region(Text)
  | overlap(Text, Text)

pub data Invalid { line_number: Int, problem: Problem }

pub fn Problem.message(self) -> Text {
  match self {
    :no_region => "a layout has to begin with `region SIZE`"
    :bad_line => "expected `NAME OFFSET SIZE`"
    :bad_line_ending => "a line has to end with LF or CR LF"
    :bad_number(word) => "`{word}` isn't a number from 0 to 2^56, in decimal or 0x hex"
    :padded_number(word) => "`{word}` is padded with zeros: write `0x` for hex, or drop the zeros"
    :unprintable_name => "the name has an unprintable character"
    :repeated_name(name) => "{name} is listed twice"
    :empty_block(name) => "{name} has no bytes"
    :outside_region(name) => "{name} runs past the end of the region"
    :overlap(name, other) => "{name} overlaps {other}"
  }
}

// What a layout's text means. Its entries are the words of each line that has any before a `#`.
spec fn entries_in(lines: [Str]) -> [List<List<u8>>] {
  lines.map(line => line.cut('#').0.word_list()).filter(words => words.size > 0)
}

// Only hex may be padded with zeros, since its 0x leaves no doubt about which base is meant.
pub spec fn spells(word: [u8], number: Int) -> Bool {
  if word.starts_with("0x") { return number == word[2..].parse_digits(16) }
  number == word.parse_digits(10) and (word.size == 1 or not word.starts_with("0"))
}

spec fn gives_region(entry: [List<u8>], size: Int) -> Bool {
  entry.size == 2 and entry[0] == "region" and spells(entry[1], size)
}

spec fn gives_block(entry: [List<u8>], block: Block) -> Bool {
  entry.size == 3
    and entry[0] == block.name
    and spells(entry[1], block.offset)
    and spells(entry[2], block.size)
}

// The first entry gives the region's size, and the others give the blocks, each once.
pub spec fn Layout.is_given_by(self, text: Str) -> Bool {
  entries = entries_in(text.lines())
  entries.size == @blocks.size + 1
    and gives_region(entries[0], @region_size)
    and (every entry in entries[1..] {
      any block in @blocks { gives_block(entry, block) }
    })
    and (every block in @blocks {
      any entry in entries[1..] { gives_block(entry, block) }
    })
}

// Says whether this is decimal digits that might be hex, as they would be in a linker map.
fn is_padded(word: Str) -> Bool {
  word.size > 1 and word.starts_with("0") and word.bytes.all(byte => byte.is_digit())
}

// Says whether this is written as a number is, however large it may be.
pub fn is_numeral(word: Str) -> Bool {
  (digits, radix) = if word.strip_prefix("0x") is some(hex) { (hex, 16) } else { (word, 10) }
  digits.size > 0
    and not is_padded(word)
    and digits.bytes.all(byte => byte.to_digit(radix) is not none)
}

// Reads a count of bytes, in decimal or in hex after 0x.
pub fn parse_size(word: Str) -> Size {
  claim if succeeds { spells(word, result) }

  if is_padded(word) { fail Problem.padded_number(word) }
  number = if word.strip_prefix("0x") is some(hex_digits) {
    hex_digits.parse_digits(16)
  } else {
    word.parse_digits(10)
  }

  Size.of(number else fail Problem.bad_number(word)) else fail Problem.bad_number(word)
}

fn read_region_size(words: [Str]) -> Size {
  ["region", size] = words else fail Problem.no_region
  parse_size(size)
}

fn read_block(words: [Str], region_size: Size) -> Block {
  [name, offset, size] = words else fail Problem.bad_line
  if name.char_list().any(c => c.is_unsafe_to_print()) { fail Problem.unprintable_name }
  block = Block { name, offset: parse_size(offset), size: parse_size(size) }
  if block.size == 0 { fail Problem.empty_block(name) }
  if block.end() > region_size { fail Problem.outside_region(name) }
  block
}

// Says whether an editor might show this as several lines. A comment in one would hide the rest.
fn has_line_break(line: Str) -> Bool {
  line.trim().chars.any(c => c is '\r' | '\u{b}' | '\u{c}' | '\u{85}' | '\u{2028}' | '\u{2029}')
}

pub fn parse(text: Str) -> Layout {
  claim if succeeds { result.is_given_by(text) }

  lines = text.lines()
  var region_size: Size? = none, blocks = List<Block>(), line_numbers = Map<Str, Int>()
  for index, line in lines {
    spec entries = entries_in(lines[..index])

    invariant if region_size is some(size) {
      entries.size == blocks.size + 1 and gives_region(entries[0], size)
    } else {
      entries.size == 0 and blocks.size == 0
    }

    invariant every i, block in blocks { gives_block(entries[i + 1], block) }
    invariant every block in blocks { line_numbers.has(block.name) }
    invariant have_different_names(blocks)
    invariant every block in blocks {
      region_size is some(size) and block.size > 0 and block.offset + block.size <= size
    }

    line_number = index + 1
    if has_line_break(line) { fail Invalid { line_number, problem: :bad_line_ending } }
    words = line.cut('#').0.words().list()
    if words.is_empty() { continue }
    {
      if region_size is some(size) {
        blocks.push(read_block(words, size))
        if line_numbers.put(words[0], line_number) is not none {
          fail Problem.repeated_name(words[0])
        }
      } else {
        region_size = read_region_size(words)
      }
    } catch problem {
      fail Invalid { line_number, problem }
    }
  }

  size = region_size else fail Invalid { line_number: 1, problem: :no_region }
  blocks.sort_by_int(block => block.offset)
  for i in 1..blocks.size {
    invariant lie_in_order(blocks.first_items(i))

    if blocks[i].offset < blocks[i - 1].end() {
      line_number = line_numbers.get(blocks[i].name) else panic("every block came from a line")
      fail Invalid { line_number, problem: :overlap(blocks[i].name, blocks[i - 1].name) }
    }
  }

  Layout { region_size: size, blocks }
}
