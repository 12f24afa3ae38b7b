// These tests run the real main on a simulated machine.
import server/scenarios { CommandResult, run_command, start_command }

fn with_files(files: [(Str, Str)], scene: fn()) {
  scenarios.run(main, autostart: false, files: files.map(x => (x.0, x.1.bytes)), scene)
}

fn with_tool(scene: fn()) {
  files = [
    ("old", "region 32\ntrips 0 16\nfaults 16 16\n"),
    ("new", "region 32\nfaults 0 16\ntrips 16 16\n"),
    ("overlapping", "region 32\nfaults 0 16\ntrips 15 16\n"),
    ("misspelled", "region 32\nfault 0 16\ntrips 16 16\n"),
    ("old_cr", "region 32\r# name offset size\rtrips 0 16\rfaults 16 16\r"),
    ("new_cr", "region 32\r# name offset size\rfaults 0 16\rtrips 16 16\r"),
  ]
  with_files(files, scene)
}

test "prints a verified program" with scenarios {
  expected = """
    # region 32 bytes, scratch allowance 16 bytes
    # faults goes from 16 to 0, obstructed by trips
    # trips goes from 0 to 16, obstructed by faults
    park   region+0   scratch+0  16 forward  # makes room for faults
    move   region+16  region+0   16 forward  # faults
    unpark scratch+0  region+16  16 forward  # trips
    # cost: 48 bytes in 3 steps
    # parked: 16 bytes
    # scratch used: 16 bytes
    # verified on labeled memory

    """
  with_tool(() => {
    expect run_command("old new --scratch 16") == CommandResult { stdout: expected }
    expect run_command("old new -s 0x10") == CommandResult { stdout: expected }
  })
}

test "blocks with no cycle take one copy each, however much scratch there is" with scenarios {
  files = [
    ("old", "region 3001\na 0 1000\nb 1000 2000\n"),
    ("new", "region 3001\na 1 1000\nb 1001 2000\n"),
  ]
  expected = """
    # region 3001 bytes, scratch allowance 4096 bytes
    # a goes from 0 to 1, obstructed by b
    # b goes from 1000 to 1001
    move   region+1000  region+1001  2000 backward # b
    move   region+0     region+1     1000 backward # a
    # cost: 3000 bytes in 2 steps
    # parked: 0 bytes
    # scratch used: 0 bytes
    # verified on labeled memory

    """
  with_files(files, () => {
    expect run_command("old new --scratch 4096") == CommandResult { stdout: expected }
  })
}

test "one spare byte is enough" with scenarios {
  files = [("old", "region 5\na 0 2\nb 2 2\n"), ("new", "region 5\nb 1 2\na 3 2\n")]
  expected = """
    # region 5 bytes, scratch allowance 0 bytes
    # b goes from 2 to 1, obstructed by a
    # a goes from 0 to 3, obstructed by b
    move   region+1  region+4  1 forward  # a
    move   region+2  region+1  2 forward  # b
    move   region+0  region+3  1 forward  # a
    # cost: 4 bytes in 3 steps
    # parked: 0 bytes
    # scratch used: 0 bytes
    # verified on labeled memory

    """
  with_files(files, () => {
    expect run_command("old new") == CommandResult { stdout: expected }
  })
}

fn with_resumable_cases(scene: fn()) {
  files = [
    ("log_old", "region 16\nlog 0 12\n"),
    ("log_new", "region 16\nlog 4 12\n"),
    ("three_old", "region 20\nboot 0 4\ntrips 8 8\ncfg 16 4\n"),
    ("three_new", "region 20\ncfg 12 4\ntrips 4 8\nboot 0 4\n"),
    ("swap_old", "region 5\na 0 2\nb 2 2\n"),
    ("swap_new", "region 5\nb 1 2\na 3 2\n"),
  ]
  with_files(files, scene)
}

test "a resumable program has no copy that overlaps itself" with scenarios {
  expected = """
    # region 16 bytes, scratch allowance 0 bytes
    # log goes from 0 to 4
    move   region+8   region+12  4  forward  # log
    move   region+4   region+8   4  forward  # log
    move   region+0   region+4   4  forward  # log
    # cost: 12 bytes in 3 steps
    # parked: 0 bytes
    # scratch used: 0 bytes
    # resumable after a power cut
    # verified on labeled memory

    """
  with_resumable_cases(() => {
    expect run_command("log_old log_new --resumable") == CommandResult { stdout: expected }
  })
}

test "a resumable program doesn't park a block if that would save no steps" with scenarios {
  expected = """
    # region 20 bytes, scratch allowance 64 bytes
    # boot stays at 0
    # trips goes from 8 to 4
    # cfg goes from 16 to 12, obstructed by trips
    move   region+8   region+4   4  forward  # trips
    move   region+12  region+8   4  forward  # trips
    move   region+16  region+12  4  forward  # cfg
    # cost: 12 bytes in 3 steps
    # parked: 0 bytes
    # scratch used: 0 bytes
    # resumable after a power cut
    # verified on labeled memory

    """
  with_resumable_cases(() => {
    expect run_command("three_old three_new --scratch 64 --resumable")
      == CommandResult { stdout: expected }
  })
}

test "free bytes aren't parked in, if that would save no steps" with scenarios {
  files = [("old", "region 24\nb 0 8\na 12 8\n"), ("new", "region 24\nb 8 8\na 16 8\n")]
  expected = """
    # region 24 bytes, scratch allowance 0 bytes
    # b goes from 0 to 8, obstructed by a
    # a goes from 12 to 16
    move   region+16  region+20  4  forward  # a
    move   region+12  region+16  4  forward  # a
    move   region+0   region+8   8  forward  # b
    # cost: 16 bytes in 3 steps
    # parked: 0 bytes
    # scratch used: 0 bytes
    # resumable after a power cut
    # verified on labeled memory

    """
  with_files(files, () => {
    expect run_command("old new --resumable") == CommandResult { stdout: expected }
  })
}

test "one spare byte is enough for a resumable program" with scenarios {
  expected = """
    # region 5 bytes, scratch allowance 0 bytes
    # b goes from 2 to 1, obstructed by a
    # a goes from 0 to 3, obstructed by b
    move   region+1  region+4  1 forward  # a
    move   region+2  region+1  1 forward  # b
    move   region+3  region+2  1 forward  # b
    move   region+0  region+3  1 forward  # a
    # cost: 4 bytes in 4 steps
    # parked: 0 bytes
    # scratch used: 0 bytes
    # resumable after a power cut
    # verified on labeled memory

    """
  with_resumable_cases(() => {
    expect run_command("swap_old swap_new --resumable") == CommandResult { stdout: expected }
  })
}

test "layouts that are the same need no steps and no scratch" with scenarios {
  with_tool(() => {
    outcome = run_command("old old")
    expect outcome.exit_code == 0 and outcome.stdout.contains("# cost: 0 bytes in 0 steps\n")
  })
}

fn refusal(exit_code: u8, message: Str) -> CommandResult {
  CommandResult { exit_code, stderr: "relayout: {message}\n" }
}

test "prints no steps if there's no plan, or the input is wrong" with scenarios {
  with_tool(() => {
    expect run_command("old new")
      == refusal(1, "the region is full, so this needs --scratch of 1 byte or more")
    expect run_command("old new --resumable") == run_command("old new")
    expect run_command("old missing") == refusal(2, "missing: no such file or folder")
    expect run_command("old overlapping") == refusal(2, "overlapping:3: trips overlaps faults")
    expect run_command("old misspelled")
      == refusal(2, "faults is only in the old layout (to discard it, remove it there too)")
    expect run_command("old new --scratch 4k")
      == refusal(2, "--scratch: `4k` isn't a number from 0 to 2^56, in decimal or 0x hex")
    expect run_command("old").exit_code == 2
    expect run_command("--help").stdout.contains("usage")
  })
}

test "layouts whose lines end in CR aren't taken for empty ones" with scenarios {
  with_tool(() => {
    expect run_command("old_cr new_cr --scratch 16")
      == refusal(2, "old_cr:1: a line has to end with LF or CR LF")
  })
}

fn refusal_of_zeros(place: Str, number: Str) -> CommandResult {
  refusal(2, "{place}: `{number}` is padded with zeros: write `0x` for hex, or drop the zeros")
}

test "a number that's padded with zeros is refused, wherever it is" with scenarios {
  files = [
    ("old", "region 4096\ncfg 0 16\n"),
    ("new", "region 4096\ncfg 512 16\n"),
    ("old_map", "region 4096\ncfg 00000100 16\n"),
    ("new_map", "region 4096\ncfg 00000200 16\n"),
    ("size", "region 4096\ncfg 512 016\n"),
    ("region", "region 04096\ncfg 0 16\n"),
  ]
  with_files(files, () => {
    expect run_command("old_map new_map") == refusal_of_zeros("old_map:2", "00000100")
    expect run_command("old size") == refusal_of_zeros("size:2", "016")
    expect run_command("region new") == refusal_of_zeros("region:1", "04096")
    expect run_command("old new --scratch 0100") == refusal_of_zeros("--scratch", "0100")
  })
}

test "zeros are fine alone, after 0x, and in a name" with scenarios {
  files = [
    ("old", "region 0x00001000\n007 0 16\ncfg 0x00000100 0x010\n"),
    ("new", "region 4096\n007 0 16\ncfg 0x00000200 16\n"),
  ]
  expected = """
    # region 4096 bytes, scratch allowance 0 bytes
    # 007 stays at 0
    # cfg goes from 256 to 512
    move   region+256   region+512   16   forward  # cfg
    # cost: 16 bytes in 1 step
    # parked: 0 bytes
    # scratch used: 0 bytes
    # verified on labeled memory

    """
  with_files(files, () => {
    expect run_command("old new --scratch 0") == CommandResult { stdout: expected }
  })
}

fn places(heading: Str, lines: Str) -> CommandResult {
  CommandResult {
    stdout: "# region {heading}\n# steps finished: {lines}\n# verified on labeled memory\n",
  }
}

test "--locate prints where every byte is after that many steps" with scenarios {
  with_resumable_cases(() => {
    expect run_command("log_old log_new --resumable --locate 0")
      == places("16 bytes, scratch allowance 0 bytes", "0 of 3\nlog 0 12 region+0")
    expect run_command("log_old log_new --resumable --locate 2")
      == places("16 bytes, scratch allowance 0 bytes", "2 of 3\nlog 0 4 region+0\nlog 4 8 region+8")
    expect run_command("log_old log_new --resumable --locate 3")
      == places("16 bytes, scratch allowance 0 bytes", "3 of 3\nlog 0 12 region+4")
    expect run_command("log_old log_old --resumable --locate 0")
      == places("16 bytes, scratch allowance 0 bytes", "0 of 0\nlog 0 12 region+0")
    expect run_command("log_old log_new --resumable --scratch 12 --locate 1")
      == places("16 bytes, scratch allowance 12 bytes", "1 of 2\nlog 0 12 scratch+0")
    expect run_command("three_old three_new --scratch 64 --resumable --locate 0x1") == places(
      "20 bytes, scratch allowance 64 bytes",
      "1 of 3\nboot 0 4 region+0\ntrips 0 4 region+4\ntrips 4 4 region+12\ncfg 0 4 region+16",
    )
  })
}

test "a count that's too large is refused with the number of steps" with scenarios {
  count = each("4", "0x100000000000000", "0xFFFFFFFFFFFFFFFF", "99999999999999999999999")
  with_resumable_cases(() => {
    expect run_command("log_old log_new --resumable --locate {count}")
      == refusal(2, "--locate: `{count}` is too large, since the program has 3 steps")
  })
}

test "--locate needs --resumable, and a count that's written like any number" with scenarios {
  with_resumable_cases(() => {
    expect run_command("log_old log_new --locate 1") == refusal(2, "--locate needs --resumable")
    expect run_command("log_old log_new --resumable --locate 02")
      == refusal_of_zeros("--locate", "02")
    for count in ["-1", "+1", "two", "0x", "1.0"] {
      expect run_command("log_old log_new --resumable --locate {count}")
        == refusal(2, "--locate: `{count}` isn't a number from 0 to 2^56, in decimal or 0x hex")
    }

    missing = run_command("log_old log_new --resumable --locate")
    expect missing.exit_code == 2 and missing.stdout == "" and missing.stderr.contains("--locate")
  })
}

test "an impossible move has no places" with scenarios {
  with_tool(() => {
    expect run_command("old new --resumable --locate {each(0, 9)}")
      == refusal(1, "the region is full, so this needs --scratch of 1 byte or more")
    expect run_command("old new --resumable --locate 00") == refusal_of_zeros("--locate", "00")
  })
}

fn with_long_copies(scene: fn()) {
  files = [
    ("log_old", "region 24\nlog 0 10\n"),
    ("log_new", "region 24\nlog 12 10\n"),
    ("three_old", "region 16\nboot 0 2\ntrips 4 8\ncfg 12 4\n"),
    ("three_new", "region 16\nboot 0 2\ntrips 2 8\ncfg 10 4\n"),
    ("id_old", "region 10\nid 7 3\n"),
    ("id_new", "region 10\nid 0 3\n"),
    ("full_old", "region 8\na 0 4\nb 4 4\n"),
    ("full_new", "region 8\nb 0 4\na 4 4\n"),
    ("flag", "region 1\nflag 0 1\n"),
  ]
  with_files(files, scene)
}

test "--max-copy does a long copy in parts" with scenarios {
  expected = """
    # region 24 bytes, scratch allowance 0 bytes, copy limit 4 bytes
    # log goes from 0 to 12
    move   region+0   region+12  4  forward  # log
    move   region+4   region+16  4  forward  # log
    move   region+8   region+20  2  forward  # log
    # cost: 10 bytes in 3 steps
    # parked: 0 bytes
    # scratch used: 0 bytes
    # verified on labeled memory

    """
  with_long_copies(() => {
    expect run_command("log_old log_new --max-copy 4") == CommandResult { stdout: expected }
  })
}

test "a copy that's just as long as the limit stays whole" with scenarios {
  expected = """
    # region 16 bytes, scratch allowance 64 bytes, copy limit 4 bytes
    # boot stays at 0
    # trips goes from 4 to 2
    # cfg goes from 12 to 10, obstructed by trips
    move   region+4   region+2   4  forward  # trips
    move   region+8   region+6   4  forward  # trips
    move   region+12  region+10  4  forward  # cfg
    # cost: 12 bytes in 3 steps
    # parked: 0 bytes
    # scratch used: 0 bytes
    # verified on labeled memory

    """
  with_long_copies(() => {
    expect run_command("three_old three_new --scratch 64 --max-copy 0x4")
      == CommandResult { stdout: expected }
  })
}

test "a resumable program can go a byte at a time" with scenarios {
  expected = """
    # region 10 bytes, scratch allowance 0 bytes, copy limit 1 byte
    # id goes from 7 to 0
    move   region+7   region+0   1  forward  # id
    move   region+8   region+1   1  forward  # id
    move   region+9   region+2   1  forward  # id
    # cost: 3 bytes in 3 steps
    # parked: 0 bytes
    # scratch used: 0 bytes
    # resumable after a power cut
    # verified on labeled memory

    """
  with_long_copies(() => {
    expect run_command("id_old id_new --resumable --max-copy 1")
      == CommandResult { stdout: expected }
  })
}

test "a limit below an erase page is taken as it's given" with scenarios {
  files = [("old", "region 8192\na 0 4096\n"), ("new", "region 8192\na 4096 4096\n")]
  expected = """
    # region 8192 bytes, scratch allowance 0 bytes, copy limit 2048 bytes
    # a goes from 0 to 4096
    move   region+0     region+4096  2048 forward  # a
    move   region+2048  region+6144  2048 forward  # a
    # cost: 4096 bytes in 2 steps
    # parked: 0 bytes
    # scratch used: 0 bytes
    # resumable after a power cut
    # verified on labeled memory

    """
  with_files(files, () => {
    expect run_command("old new --resumable --max-copy 2048") == CommandResult { stdout: expected }
  })
}

test "a limit that no copy passes changes only the first line" with scenarios {
  limit = each(4, 4096, 1 << 56)
  expected = """
    # region 16 bytes, scratch allowance 0 bytes, copy limit {limit} bytes
    # log goes from 0 to 4
    move   region+8   region+12  4  forward  # log
    move   region+4   region+8   4  forward  # log
    move   region+0   region+4   4  forward  # log
    # cost: 12 bytes in 3 steps
    # parked: 0 bytes
    # scratch used: 0 bytes
    # resumable after a power cut
    # verified on labeled memory

    """
  with_resumable_cases(() => {
    expect run_command("log_old log_new --resumable --max-copy {limit}")
      == CommandResult { stdout: expected }
  })
}

test "--locate counts each part as a step" with scenarios {
  with_long_copies(() => {
    expect run_command("log_old log_new --resumable --max-copy 4 --locate 2") == places(
      "24 bytes, scratch allowance 0 bytes, copy limit 4 bytes",
      "2 of 3\nlog 0 8 region+12\nlog 8 2 region+8",
    )
    expect run_command("log_old log_new --resumable --max-copy 4 --locate 4")
      == refusal(2, "--locate: `4` is too large, since the program has 3 steps")
  })
}

test "the places say which region, allowance and limit they're for" with scenarios {
  with_long_copies(() => {
    expect run_command("log_old log_new --resumable --locate 1")
      == places("24 bytes, scratch allowance 0 bytes", "1 of 1\nlog 0 10 region+12")
    expect run_command("log_old log_new --resumable --max-copy 4 --locate 1") == places(
      "24 bytes, scratch allowance 0 bytes, copy limit 4 bytes",
      "1 of 3\nlog 0 4 region+12\nlog 4 6 region+4",
    )
    expect run_command("id_old id_new --scratch 0x1 --resumable --max-copy 0x1 --locate 0")
      == places("10 bytes, scratch allowance 1 byte, copy limit 1 byte", "0 of 3\nid 0 3 region+7")
    expect run_command("flag flag --scratch 4096 --resumable --locate 0")
      == places("1 byte, scratch allowance 4096 bytes", "0 of 0\nflag 0 1 region+0")
    expect run_command("log_old log_new --resumable --locate 2")
      == refusal(2, "--locate: `2` is too large, since the program has 1 step")
    expect run_command("full_old full_new --resumable --locate 0")
      == refusal(1, "the region is full, so this needs --scratch of 1 byte or more")
  })
}

test "a wrong limit is refused, even if the move is impossible" with scenarios {
  command = each("log_old log_new", "full_old full_new", "full_old full_new --resumable --locate 0")
  with_long_copies(() => {
    for limit in ["0", "0x0", "4k", "-1", "0x", "0x100000000000001"] {
      expect run_command("{command} --max-copy {limit}")
        == refusal(2, "--max-copy: `{limit}` isn't a number from 1 to 2^56, in decimal or 0x hex")
    }

    expect run_command("{command} --max-copy 04") == refusal_of_zeros("--max-copy", "04")
    missing = run_command("{command} --max-copy")
    expect missing.exit_code == 2 and missing.stdout == "" and missing.stderr.contains("--max-copy")
  })
}

test "a move that's impossible stays so with a limit" with scenarios {
  with_long_copies(() => {
    expect run_command("full_old full_new --max-copy 2")
      == refusal(1, "the region is full, so this needs --scratch of 1 byte or more")
  })
}

test "a reader that goes away ends the tool with 141" with scenarios {
  with_tool(() => {
    process = start_command("old new -s 1")
    process.close_output()
    expect process.wait_for_exit(1m) == 141
  })
}
