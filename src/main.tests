// These tests run the real main on a simulated machine.
import server/scenarios { CommandResult, run_command, start_command }

// The texts of the files `old` and `new`.
data Layouts { before: Str, after: Str }

const swap_in_a_full_region = Layouts {
  before: "region 32\ntrips 0 16\nfaults 16 16\n",
  after: "region 32\nfaults 0 16\ntrips 16 16\n",
}

const swap_with_one_spare_byte = Layouts {
  before: "region 5\na 0 2\nb 2 2\n",
  after: "region 5\nb 1 2\na 3 2\n",
}

const log_that_overlaps_its_target = Layouts {
  before: "region 16\nlog 0 12\n",
  after: "region 16\nlog 4 12\n",
}

const log_that_slides_by_one_byte = Layouts {
  before: "region 11\nlog 0 10\n",
  after: "region 11\nlog 1 10\n",
}

const log_that_is_clear_of_its_target = Layouts {
  before: "region 24\nlog 0 10\n",
  after: "region 24\nlog 12 10\n",
}

const two_blocks_that_shift_down = Layouts {
  before: "region 20\nboot 0 4\ntrips 8 8\ncfg 16 4\n",
  after: "region 20\ncfg 12 4\ntrips 4 8\nboot 0 4\n",
}

const id_that_goes_to_the_start = Layouts {
  before: "region 10\nid 7 3\n",
  after: "region 10\nid 0 3\n",
}

const swap_of_four_bytes_in_a_full_region = Layouts {
  before: "region 8\na 0 4\nb 4 4\n",
  after: "region 8\nb 0 4\na 4 4\n",
}

fn with_files(files: [(Str, Str)], scene: fn()) {
  scenarios.run(main, autostart: false, files: files.map(x => (x.0, x.1.bytes)), scene)
}

fn with_layouts(layouts: Layouts, scene: fn()) {
  with_files([("old", layouts.before), ("new", layouts.after)], scene)
}

test "prints a verified program" with scenarios {
  expected = """
    # region 32 bytes, scratch allowance 16 bytes
    # faults goes from 16 to 0, obstructed by trips
    # trips goes from 0 to 16, obstructed by faults
    park   region+0   scratch+0  16 forward  # makes room for faults
    move   region+16  region+0   16 forward  # faults
    unpark scratch+0  region+16  16 forward  # trips
    # cost: 48 bytes in 3 steps
    # parked: 16 bytes
    # scratch used: 16 bytes
    # verified on labeled memory

    """
  with_layouts(swap_in_a_full_region, () => {
    expect run_command("old new --scratch 16") == CommandResult { stdout: expected }
    expect run_command("old new -s 0x10") == CommandResult { stdout: expected }
  })
}

test "blocks with no cycle take one copy each, however much scratch there is" with scenarios {
  layouts = Layouts {
    before: "region 3001\na 0 1000\nb 1000 2000\n",
    after: "region 3001\na 1 1000\nb 1001 2000\n",
  }

  expected = """
    # region 3001 bytes, scratch allowance 4096 bytes
    # a goes from 0 to 1, obstructed by b
    # b goes from 1000 to 1001
    move   region+1000  region+1001  2000 backward # b
    move   region+0     region+1     1000 backward # a
    # cost: 3000 bytes in 2 steps
    # parked: 0 bytes
    # scratch used: 0 bytes
    # verified on labeled memory

    """
  with_layouts(layouts, () => {
    expect run_command("old new --scratch 4096") == CommandResult { stdout: expected }
  })
}

test "a small block is parked in scratch while a large one shifts" with scenarios {
  layouts = Layouts {
    before: "# version 1\r\nregion 12\r\n\r\nid 0 2 # serial\r\nlog 2 10\r\n",
    after: "region 12\nid 10 2\nlog 0 10\n",
  }

  expected = """
    # region 12 bytes, scratch allowance 64 bytes
    # log goes from 2 to 0, obstructed by id
    # id goes from 0 to 10, obstructed by log
    park   region+0   scratch+0  2  forward  # makes room for log
    move   region+2   region+0   10 forward  # log
    unpark scratch+0  region+10  2  forward  # id
    # cost: 14 bytes in 3 steps
    # parked: 2 bytes
    # scratch used: 2 bytes
    # verified on labeled memory

    """
  with_layouts(layouts, () => {
    expect run_command("old new --scratch 64") == CommandResult { stdout: expected }
  })
}

test "a cycle is broken in a gap, which spares scratch" with scenarios {
  layouts = Layouts {
    before: "region 12\ncfg 0 4\ngps 4 4\n",
    after: "region 12\ngps 0 4\ncfg 4 4\n",
  }

  expected = """
    # region 12 bytes, scratch allowance 4 bytes
    # gps goes from 4 to 0, obstructed by cfg
    # cfg goes from 0 to 4, obstructed by gps
    park   region+0   region+8   4  forward  # makes room for gps
    move   region+4   region+0   4  forward  # gps
    unpark region+8   region+4   4  forward  # cfg
    # cost: 12 bytes in 3 steps
    # parked: 4 bytes
    # scratch used: 0 bytes
    # verified on labeled memory

    """
  with_layouts(layouts, () => {
    expect run_command("old new -s 4") == CommandResult { stdout: expected }
  })
}

test "one spare byte is enough" with scenarios {
  expected = """
    # region 5 bytes, scratch allowance 0 bytes
    # b goes from 2 to 1, obstructed by a
    # a goes from 0 to 3, obstructed by b
    move   region+1  region+4  1 forward  # a
    move   region+2  region+1  2 forward  # b
    move   region+0  region+3  1 forward  # a
    # cost: 4 bytes in 3 steps
    # parked: 0 bytes
    # scratch used: 0 bytes
    # verified on labeled memory

    """
  with_layouts(swap_with_one_spare_byte, () => {
    expect run_command("old new") == CommandResult { stdout: expected }
  })
}

test "a resumable program has no copy that overlaps itself" with scenarios {
  expected = """
    # region 16 bytes, scratch allowance 0 bytes
    # log goes from 0 to 4
    move   region+8   region+12  4  forward  # log
    move   region+4   region+8   4  forward  # log
    move   region+0   region+4   4  forward  # log
    # cost: 12 bytes in 3 steps
    # parked: 0 bytes
    # scratch used: 0 bytes
    # resumable after a power cut
    # verified on labeled memory

    """
  with_layouts(log_that_overlaps_its_target, () => {
    expect run_command("old new --resumable") == CommandResult { stdout: expected }
  })
}

test "a resumable program doesn't park a block if that would save no steps" with scenarios {
  expected = """
    # region 20 bytes, scratch allowance 64 bytes
    # boot stays at 0
    # trips goes from 8 to 4
    # cfg goes from 16 to 12, obstructed by trips
    move   region+8   region+4   4  forward  # trips
    move   region+12  region+8   4  forward  # trips
    move   region+16  region+12  4  forward  # cfg
    # cost: 12 bytes in 3 steps
    # parked: 0 bytes
    # scratch used: 0 bytes
    # resumable after a power cut
    # verified on labeled memory

    """
  with_layouts(two_blocks_that_shift_down, () => {
    expect run_command("old new --scratch 64 --resumable") == CommandResult { stdout: expected }
  })
}

test "a block slides through scratch, and its last bytes go directly" with scenarios {
  expected = """
    # region 11 bytes, scratch allowance 4 bytes
    # log goes from 0 to 1
    park   region+6   scratch+0  4  forward  # makes room for log
    unpark scratch+0  region+7   4  forward  # log
    park   region+2   scratch+0  4  forward  # makes room for log
    unpark scratch+0  region+3   4  forward  # log
    move   region+1   region+2   1  forward  # log
    move   region+0   region+1   1  forward  # log
    # cost: 18 bytes in 6 steps
    # parked: 8 bytes
    # scratch used: 4 bytes
    # resumable after a power cut
    # verified on labeled memory

    """
  with_layouts(log_that_slides_by_one_byte, () => {
    expect run_command("old new --scratch 4 --resumable") == CommandResult { stdout: expected }
  })
}

test "a block slides through another's target before that one goes" with scenarios {
  layouts = Layouts {
    before: "region 22\ntrips 0 8\ngps 14 6\n",
    after: "region 22\ntrips 6 8\ngps 16 6\n",
  }

  expected = """
    # region 22 bytes, scratch allowance 0 bytes
    # trips goes from 0 to 6
    # gps goes from 14 to 16
    park   region+14  region+8   6  forward  # makes room for gps
    unpark region+8   region+16  6  forward  # gps
    move   region+2   region+8   6  forward  # trips
    move   region+0   region+6   2  forward  # trips
    # cost: 20 bytes in 4 steps
    # parked: 6 bytes
    # scratch used: 0 bytes
    # resumable after a power cut
    # verified on labeled memory

    """
  with_layouts(layouts, () => {
    expect run_command("old new --resumable") == CommandResult { stdout: expected }
  })
}

test "free bytes aren't parked in, if that would save no steps" with scenarios {
  layouts = Layouts { before: "region 24\nb 0 8\na 12 8\n", after: "region 24\nb 8 8\na 16 8\n" }
  expected = """
    # region 24 bytes, scratch allowance 0 bytes
    # b goes from 0 to 8, obstructed by a
    # a goes from 12 to 16
    move   region+16  region+20  4  forward  # a
    move   region+12  region+16  4  forward  # a
    move   region+0   region+8   8  forward  # b
    # cost: 16 bytes in 3 steps
    # parked: 0 bytes
    # scratch used: 0 bytes
    # resumable after a power cut
    # verified on labeled memory

    """
  with_layouts(layouts, () => {
    expect run_command("old new --resumable") == CommandResult { stdout: expected }
  })
}

test "one spare byte is enough for a resumable program" with scenarios {
  expected = """
    # region 5 bytes, scratch allowance 0 bytes
    # b goes from 2 to 1, obstructed by a
    # a goes from 0 to 3, obstructed by b
    move   region+1  region+4  1 forward  # a
    move   region+2  region+1  1 forward  # b
    move   region+3  region+2  1 forward  # b
    move   region+0  region+3  1 forward  # a
    # cost: 4 bytes in 4 steps
    # parked: 0 bytes
    # scratch used: 0 bytes
    # resumable after a power cut
    # verified on labeled memory

    """
  with_layouts(swap_with_one_spare_byte, () => {
    expect run_command("old new --resumable") == CommandResult { stdout: expected }
  })
}

test "layouts that are the same need no steps and no scratch" with scenarios {
  with_layouts(swap_in_a_full_region, () => {
    outcome = run_command("old old")
    expect outcome.exit_code == 0 and outcome.stdout.contains("# cost: 0 bytes in 0 steps\n")
  })
}

fn refusal(exit_code: u8, message: Str) -> CommandResult {
  CommandResult { exit_code, stderr: "relayout: {message}\n" }
}

test "prints no steps if there's no plan, or the input is wrong" with scenarios {
  files = [
    ("old", swap_in_a_full_region.before),
    ("new", swap_in_a_full_region.after),
    ("overlapping", "region 32\nfaults 0 16\ntrips 15 16\n"),
    ("misspelled", "region 32\nfault 0 16\ntrips 16 16\n"),
  ]
  with_files(files, () => {
    expect run_command("old new")
      == refusal(1, "the region is full, so this needs --scratch of 1 byte or more")
    expect run_command("old new --resumable") == run_command("old new")
    expect run_command("old missing") == refusal(2, "missing: no such file or folder")
    expect run_command("old overlapping") == refusal(2, "overlapping:3: trips overlaps faults")
    expect run_command("old misspelled")
      == refusal(2, "faults is only in the old layout (to discard it, remove it there too)")
    expect run_command("old new --scratch 4k")
      == refusal(2, "--scratch: `4k` isn't a number from 0 to 2^56, in decimal or 0x hex")
    expect run_command("old").exit_code == 2
    expect run_command("--help").stdout.contains("usage")
  })
}

test "a block can't be resized" with scenarios {
  layouts = Layouts { before: "region 16\ntrips 0 8\n", after: "region 16\ntrips 4 12\n" }
  with_layouts(layouts, () => {
    expect run_command("old new --scratch 64")
      == refusal(2, "trips's size is 8 in the old layout, but 12 in the new one")
  })
}

test "layouts whose lines end in CR aren't taken for empty ones" with scenarios {
  layouts = Layouts {
    before: "region 32\r# name offset size\rtrips 0 16\rfaults 16 16\r",
    after: "region 32\r# name offset size\rfaults 0 16\rtrips 16 16\r",
  }

  with_layouts(layouts, () => {
    expect run_command("old new --scratch 16")
      == refusal(2, "old:1: a line has to end with LF or CR LF")
  })
}

fn refusal_of_zeros(place: Str, number: Str) -> CommandResult {
  refusal(2, "{place}: `{number}` is padded with zeros: write `0x` for hex, or drop the zeros")
}

test "a number that's padded with zeros is refused, wherever it is" with scenarios {
  files = [
    ("old", "region 4096\ncfg 0 16\n"),
    ("new", "region 4096\ncfg 512 16\n"),
    ("old_map", "region 4096\ncfg 00000100 16\n"),
    ("new_map", "region 4096\ncfg 00000200 16\n"),
    ("size", "region 4096\ncfg 512 016\n"),
    ("region", "region 04096\ncfg 0 16\n"),
  ]
  with_files(files, () => {
    expect run_command("old_map new_map") == refusal_of_zeros("old_map:2", "00000100")
    expect run_command("old size") == refusal_of_zeros("size:2", "016")
    expect run_command("region new") == refusal_of_zeros("region:1", "04096")
    expect run_command("old new --scratch 0100") == refusal_of_zeros("--scratch", "0100")
  })
}

test "zeros are fine alone, after 0x, and in a name" with scenarios {
  layouts = Layouts {
    before: "region 0x00001000\n007 0 16\ncfg 0x00000100 0x010\n",
    after: "region 4096\n007 0 16\ncfg 0x00000200 16\n",
  }

  expected = """
    # region 4096 bytes, scratch allowance 0 bytes
    # 007 stays at 0
    # cfg goes from 256 to 512
    move   region+256   region+512   16   forward  # cfg
    # cost: 16 bytes in 1 step
    # parked: 0 bytes
    # scratch used: 0 bytes
    # verified on labeled memory

    """
  with_layouts(layouts, () => {
    expect run_command("old new --scratch 0") == CommandResult { stdout: expected }
  })
}

// Returns a run of --locate that prints these lines, and then says that they're verified.
fn verified_places(lines: [Str]) -> CommandResult {
  CommandResult { stdout: "{lines.join("\n")}\n# verified on labeled memory\n" }
}

test "--locate prints where every byte is after that many steps" with scenarios {
  with_layouts(log_that_overlaps_its_target, () => {
    heading = "# region 16 bytes, scratch allowance 0 bytes"
    expect run_command("old new --resumable --locate 0")
      == verified_places([heading, "# steps finished: 0 of 3", "log 0 12 region+0"])
    expect run_command("old new --resumable --locate 2") == verified_places([
      heading,
      "# steps finished: 2 of 3",
      "log 0 4 region+0",
      "log 4 8 region+8",
    ])
    expect run_command("old new --resumable --locate 3")
      == verified_places([heading, "# steps finished: 3 of 3", "log 0 12 region+4"])
    expect run_command("old old --resumable --locate 0")
      == verified_places([heading, "# steps finished: 0 of 0", "log 0 12 region+0"])
    expect run_command("old new --resumable --scratch 12 --locate 1") == verified_places([
      "# region 16 bytes, scratch allowance 12 bytes",
      "# steps finished: 1 of 2",
      "log 0 12 scratch+0",
    ])
  })

  with_layouts(two_blocks_that_shift_down, () => {
    expect run_command("old new --scratch 64 --resumable --locate 0x1") == verified_places([
      "# region 20 bytes, scratch allowance 64 bytes",
      "# steps finished: 1 of 3",
      "boot 0 4 region+0",
      "trips 0 4 region+4",
      "trips 4 4 region+12",
      "cfg 0 4 region+16",
    ])
  })
}

test "--locate finds a sliding block's bytes in scratch" with scenarios {
  with_layouts(log_that_slides_by_one_byte, () => {
    expect run_command("old new --scratch 4 --resumable --locate 3") == verified_places([
      "# region 11 bytes, scratch allowance 4 bytes",
      "# steps finished: 3 of 6",
      "log 0 2 region+0",
      "log 2 4 scratch+0",
      "log 6 4 region+7",
    ])
  })
}

test "a count that's too large is refused with the number of steps" with scenarios {
  count = each("4", "0x100000000000000", "0xFFFFFFFFFFFFFFFF", "99999999999999999999999")
  with_layouts(log_that_overlaps_its_target, () => {
    expect run_command("old new --resumable --locate {count}")
      == refusal(2, "--locate: `{count}` is too large, since the program has 3 steps")
  })
}

test "--locate needs --resumable, and a count that's written like any number" with scenarios {
  with_layouts(log_that_overlaps_its_target, () => {
    expect run_command("old new --locate 1") == refusal(2, "--locate needs --resumable")
    expect run_command("old new --resumable --locate 02") == refusal_of_zeros("--locate", "02")
    for count in ["-1", "+1", "two", "0x", "1.0"] {
      expect run_command("old new --resumable --locate {count}")
        == refusal(2, "--locate: `{count}` isn't a number from 0 to 2^56, in decimal or 0x hex")
    }

    missing = run_command("old new --resumable --locate")
    expect missing.exit_code == 2 and missing.stdout == "" and missing.stderr.contains("--locate")
  })
}

test "an impossible move has no places" with scenarios {
  with_layouts(swap_in_a_full_region, () => {
    expect run_command("old new --resumable --locate {each(0, 9)}")
      == refusal(1, "the region is full, so this needs --scratch of 1 byte or more")
    expect run_command("old new --resumable --locate 00") == refusal_of_zeros("--locate", "00")
  })
}

test "--max-copy does a long copy in parts" with scenarios {
  expected = """
    # region 24 bytes, scratch allowance 0 bytes, copy limit 4 bytes
    # log goes from 0 to 12
    move   region+0   region+12  4  forward  # log
    move   region+4   region+16  4  forward  # log
    move   region+8   region+20  2  forward  # log
    # cost: 10 bytes in 3 steps
    # parked: 0 bytes
    # scratch used: 0 bytes
    # verified on labeled memory

    """
  with_layouts(log_that_is_clear_of_its_target, () => {
    expect run_command("old new --max-copy 4") == CommandResult { stdout: expected }
  })
}

test "a backward copy's parts start from its highest bytes" with scenarios {
  layouts = Layouts { before: "region 12\nlog 0 10\n", after: "region 12\nlog 2 10\n" }
  expected = """
    # region 12 bytes, scratch allowance 0 bytes, copy limit 4 bytes
    # log goes from 0 to 2
    move   region+6   region+8   4  backward # log
    move   region+2   region+4   4  backward # log
    move   region+0   region+2   2  backward # log
    # cost: 10 bytes in 3 steps
    # parked: 0 bytes
    # scratch used: 0 bytes
    # verified on labeled memory

    """
  with_layouts(layouts, () => {
    expect run_command("old new --max-copy 4") == CommandResult { stdout: expected }
  })
}

test "a slide parks what one step can carry, if more would clear a block's way" with scenarios {
  layouts = Layouts {
    before: "region 10\nid 0 1\nlog 1 8\n",
    after: "region 10\nid 1 1\nlog 2 8\n",
  }

  expected = """
    # region 10 bytes, scratch allowance 8 bytes, copy limit 4 bytes
    # id goes from 0 to 1, obstructed by log
    # log goes from 1 to 2
    park   region+5   scratch+0  4  forward  # makes room for log
    unpark scratch+0  region+6   4  forward  # log
    park   region+1   scratch+0  4  forward  # makes room for log
    unpark scratch+0  region+2   4  forward  # log
    move   region+0   region+1   1  forward  # id
    # cost: 17 bytes in 5 steps
    # parked: 8 bytes
    # scratch used: 4 bytes
    # resumable after a power cut
    # verified on labeled memory

    """
  with_layouts(layouts, () => {
    expect run_command("old new --scratch 8 --resumable --max-copy 4")
      == CommandResult { stdout: expected }
  })
}

test "a copy that's just as long as the limit stays whole" with scenarios {
  layouts = Layouts {
    before: "region 16\nboot 0 2\ntrips 4 8\ncfg 12 4\n",
    after: "region 16\nboot 0 2\ntrips 2 8\ncfg 10 4\n",
  }

  expected = """
    # region 16 bytes, scratch allowance 64 bytes, copy limit 4 bytes
    # boot stays at 0
    # trips goes from 4 to 2
    # cfg goes from 12 to 10, obstructed by trips
    move   region+4   region+2   4  forward  # trips
    move   region+8   region+6   4  forward  # trips
    move   region+12  region+10  4  forward  # cfg
    # cost: 12 bytes in 3 steps
    # parked: 0 bytes
    # scratch used: 0 bytes
    # verified on labeled memory

    """
  with_layouts(layouts, () => {
    expect run_command("old new --scratch 64 --max-copy 0x4") == CommandResult { stdout: expected }
  })
}

test "a resumable program can go a byte at a time" with scenarios {
  expected = """
    # region 10 bytes, scratch allowance 0 bytes, copy limit 1 byte
    # id goes from 7 to 0
    move   region+7   region+0   1  forward  # id
    move   region+8   region+1   1  forward  # id
    move   region+9   region+2   1  forward  # id
    # cost: 3 bytes in 3 steps
    # parked: 0 bytes
    # scratch used: 0 bytes
    # resumable after a power cut
    # verified on labeled memory

    """
  with_layouts(id_that_goes_to_the_start, () => {
    expect run_command("old new --resumable --max-copy 1") == CommandResult { stdout: expected }
  })
}

test "a limit below an erase page is taken as it's given" with scenarios {
  layouts = Layouts { before: "region 8192\na 0 4096\n", after: "region 8192\na 4096 4096\n" }
  expected = """
    # region 8192 bytes, scratch allowance 0 bytes, copy limit 2048 bytes
    # a goes from 0 to 4096
    move   region+0     region+4096  2048 forward  # a
    move   region+2048  region+6144  2048 forward  # a
    # cost: 4096 bytes in 2 steps
    # parked: 0 bytes
    # scratch used: 0 bytes
    # resumable after a power cut
    # verified on labeled memory

    """
  with_layouts(layouts, () => {
    expect run_command("old new --resumable --max-copy 2048") == CommandResult { stdout: expected }
  })
}

test "a limit that no copy passes changes only the first line" with scenarios {
  limit = each(4, 4096, 1 << 56)
  expected = """
    # region 16 bytes, scratch allowance 0 bytes, copy limit {limit} bytes
    # log goes from 0 to 4
    move   region+8   region+12  4  forward  # log
    move   region+4   region+8   4  forward  # log
    move   region+0   region+4   4  forward  # log
    # cost: 12 bytes in 3 steps
    # parked: 0 bytes
    # scratch used: 0 bytes
    # resumable after a power cut
    # verified on labeled memory

    """
  with_layouts(log_that_overlaps_its_target, () => {
    expect run_command("old new --resumable --max-copy {limit}")
      == CommandResult { stdout: expected }
  })
}

test "--locate counts each part as a step" with scenarios {
  with_layouts(log_that_is_clear_of_its_target, () => {
    expect run_command("old new --resumable --max-copy 4 --locate 2") == verified_places([
      "# region 24 bytes, scratch allowance 0 bytes, copy limit 4 bytes",
      "# steps finished: 2 of 3",
      "log 0 8 region+12",
      "log 8 2 region+8",
    ])
    expect run_command("old new --resumable --max-copy 4 --locate 4")
      == refusal(2, "--locate: `4` is too large, since the program has 3 steps")
  })
}

test "the places say which region, allowance and limit they're for" with scenarios {
  with_layouts(log_that_is_clear_of_its_target, () => {
    expect run_command("old new --resumable --locate 1") == verified_places([
      "# region 24 bytes, scratch allowance 0 bytes",
      "# steps finished: 1 of 1",
      "log 0 10 region+12",
    ])
    expect run_command("old new --resumable --max-copy 4 --locate 1") == verified_places([
      "# region 24 bytes, scratch allowance 0 bytes, copy limit 4 bytes",
      "# steps finished: 1 of 3",
      "log 0 4 region+12",
      "log 4 6 region+4",
    ])
    expect run_command("old new --resumable --locate 2")
      == refusal(2, "--locate: `2` is too large, since the program has 1 step")
  })

  with_layouts(id_that_goes_to_the_start, () => {
    expect run_command("old new --scratch 0x1 --resumable --max-copy 0x1 --locate 0")
      == verified_places([
        "# region 10 bytes, scratch allowance 1 byte, copy limit 1 byte",
        "# steps finished: 0 of 3",
        "id 0 3 region+7",
      ])
  })

  with_files([("flag", "region 1\nflag 0 1\n")], () => {
    expect run_command("flag flag --scratch 4096 --resumable --locate 0") == verified_places([
      "# region 1 byte, scratch allowance 4096 bytes",
      "# steps finished: 0 of 0",
      "flag 0 1 region+0",
    ])
  })

  with_layouts(swap_of_four_bytes_in_a_full_region, () => {
    expect run_command("old new --resumable --locate 0")
      == refusal(1, "the region is full, so this needs --scratch of 1 byte or more")
  })
}

test "a wrong limit is refused, even if the move is impossible" with scenarios {
  (layouts, command) = each(
    (log_that_is_clear_of_its_target, "old new"),
    (swap_of_four_bytes_in_a_full_region, "old new"),
    (swap_of_four_bytes_in_a_full_region, "old new --resumable --locate 0"),
  )

  with_layouts(layouts, () => {
    for limit in ["0", "0x0", "4k", "-1", "0x", "0x100000000000001"] {
      expect run_command("{command} --max-copy {limit}")
        == refusal(2, "--max-copy: `{limit}` isn't a number from 1 to 2^56, in decimal or 0x hex")
    }

    expect run_command("{command} --max-copy 04") == refusal_of_zeros("--max-copy", "04")
    missing = run_command("{command} --max-copy")
    expect missing.exit_code == 2 and missing.stdout == "" and missing.stderr.contains("--max-copy")
  })
}

test "a move that's impossible stays so with a limit" with scenarios {
  with_layouts(swap_of_four_bytes_in_a_full_region, () => {
    expect run_command("old new --max-copy 2")
      == refusal(1, "the region is full, so this needs --scratch of 1 byte or more")
  })
}

test "a reader that goes away ends the tool with 141" with scenarios {
  with_layouts(swap_in_a_full_region, () => {
    process = start_command("old new -s 1")
    process.close_output()
    expect process.wait_for_exit(1m) == 141
  })
}
