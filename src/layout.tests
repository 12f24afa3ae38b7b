test "reads blocks in any order, with comments, hex, CR LF and a byte-order mark" {
  layout = parse("\u{feff}# v2\r\nregion 0x20\r\n\r\nfaults\t16 0x10 # newest first\r\ntrips 0 16")
  expect layout.region_size == 32
  expect layout.blocks == [
    Block { name: "trips", offset: 0, size: 16 },
    Block { name: "faults", offset: 16, size: 16 },
  ]
}

expect parse("region 0").blocks.is_empty()
expect parse("region 4\nregion 1 2").blocks == [Block { name: "region", offset: 1, size: 2 }]

expect parse_size("0x100000000000000") == 1 << 56

expect parse_size(
  each("", "0x", "-1", "+1", "1k", "0x100000000000001", "99999999999999999999")
) fails :bad_number(_)

expect parse_size(each("00", "010", "099999999999999999999")) fails :padded_number(_)
expect parse_size(each("000001a0", "00x10", "0X10")) fails :bad_number(_)

fn refusal(text: Str) -> (Int, Problem)? {
  _ = parse(text) catch invalid { return (invalid.line_number, invalid.problem) }
  none
}

test "says what's wrong with a layout, and on which line" {
  expect refusal("") == (1, :no_region)
  expect refusal("# v1\na 0 4") == (2, :no_region)
  expect refusal("region big") == (1, :bad_number("big"))
  expect refusal("region 8\nregion 8") == (2, :bad_line)
  expect refusal("region 8\na 0 4 4") == (2, :bad_line)
  expect refusal("region 8\na -1 4") == (2, :bad_number("-1"))
  expect refusal("region 8\na\u{1b}[2J 0 4") == (2, :unprintable_name)
  expect refusal("region 8\na\u{202e}b 0 4") == (2, :unprintable_name)
  expect refusal("region 8\na 0 4\na 4 4") == (3, :repeated_name("a"))
  expect refusal("region 8\na 0 0") == (2, :empty_block("a"))
  expect refusal("region 8\na 5 4") == (2, :outside_region("a"))
  expect refusal("region 8\nb 3 4\na 0 4") == (2, :overlap("b", "a"))
}

type Small = Int where 0 <= it <= 9

test "a decimal number is read just when it's written as a listing would print it" (
  zeros: Small,
  number: Size,
) {
  digits = "0".repeat(zeros) + "{number}"
  if zeros == 0 {
    expect parse("region {digits}").region_size == number
  } else {
    expect refusal("region {digits}")?.0 == 1
    expect refusal("region 0x100000000000000\na {digits} 1")?.0 == 2
    expect refusal("region 0x100000000000000\na 0 {digits}")?.0 == 2
  }

  expect parse("region 0x{"0".repeat(zeros)}{number.hex(1)}").region_size == number
}

test "accepts just the layouts whose blocks each have bytes of their own" (
  places: List<(Small, Small)>,
) {
  var text = "region 12\n", owners = [0; 20]
  for i, (offset, size) in places {
    text.add("b{i} {offset} {size + 1}\n")
    for at in offset..=offset + size { owners[at] += 1 }
  }

  fits = owners.all(count => count <= 1) and owners[12..].sum() == 0
  expect (refusal(text) is none) == fits
}

// Each of Unicode's line endings, and two that converting a file can leave.
table Ending   | text: Str  | is_read: Bool {
  lf           | "\n"       | true
  cr_lf        | "\r\n"     | true
  cr_cr_lf     | "\r\r\n"   | true
  lf_cr        | "\n\r"     | true
  cr           | "\r"       | false
  vertical_tab | "\u{b}"    | false
  form_feed    | "\u{c}"    | false
  next_line    | "\u{85}"   | false
  line         | "\u{2028}" | false
  paragraph    | "\u{2029}" | false
}

table Comment | text: Str {
  absent      | ""
  empty       | "#"
  worded      | " # café\tlog "
}

test "no line ending can hide a block" (breaks: List<(Comment, Ending)>) {
  var text = "region {breaks.size}", blocks = List<Block>()
  for i, (comment, ending) in breaks {
    text.add("{comment.text}{ending.text}b{i} {i} 1")
    blocks.push(Block { name: "b{i}", offset: i, size: 1 })
  }

  if breaks.find_where(((_, ending)) => not ending.is_read) is some(index) {
    expect refusal(text)?.0 == index + 1
  } else {
    expect parse(text).blocks == blocks
  }
}

test "damaged text is read or refused, and never panics" (position: u8, new_byte: u8) {
  var text = copy "region 0x20 # v1\ntrips 0 16\nfaults 16 16\n".bytes
  text[Int(position) % text.size] = new_byte
  _ = refusal(text.utf8_lossy())
}
