// relayout OLD NEW [--scratch BYTES] [--max-copy BYTES] [--resumable [--locate COUNT]]
import cli
import io
import system
import ./layout { Layout }
import ./listing
import ./locator { Located }
import ./migration { CopyLimit, Migration }
import ./planner
import ./rules
import ./verifier { Verified }

// Prints the copies that turn the layout OLD into the layout NEW.
data Options {
  before: cli.File,
  after: cli.File,
  scratch: Text = "0",  // how many bytes outside the region may be used
  max_copy: Text?,      // the most bytes that one step may copy
  resumable: Bool,      // plan steps that can be repeated after a power cut
  locate: Text?,        // with --resumable, print where every byte is after this many steps
}

Options is cli.Cli {
  before as "OLD",
  after as "NEW",
  scratch as "-s --scratch BYTES",
  max_copy as "--max-copy BYTES",
  locate as "--locate COUNT"
}

type Failure = impossible | bad_input(Text) | write_failed(Text)

fn read_layout(file: cli.File) -> Layout {
  claim if succeeds {
    any io.read_text(path, _) returned text { path == file.path() and result.is_given_by(text) }
  }

  text = io.read_text(file.path()) catch e { fail Failure.bad_input("{e.unquoted()}") }
  layout.parse(text) catch e {
    fail Failure.bad_input("{file.text()}:{e.line_number}: {e.problem.message()}")
  }
}

fn read_copy_limit(word: Str) -> CopyLimit {
  claim if succeeds { layout.spells(word, result) }

  out_of_range = "--max-copy: `{word}` isn't a number from 1 to 2^56, in decimal or 0x hex"
  size = layout.parse_size(word) catch problem {
    if problem is :bad_number(_) { fail Failure.bad_input(out_of_range) }
    fail Failure.bad_input("--max-copy: {problem.message()}")
  }

  CopyLimit.of(size) else fail Failure.bad_input(out_of_range)
}

fn read_migration(options: Options) -> Migration {
  claim if succeeds {
    layout.spells(options.scratch, result.scratch_size)
      and result.is_resumable == options.resumable
      and any read_layout(old_file) returned was {
        any read_layout(new_file) returned now {
          identical(old_file, options.before)
            and identical(new_file, options.after)
            and result.goes_between(was, now)
        }
      }
  }

  claim if succeeds {
    if options.max_copy is some(word) {
      result.copy_limit is some(limit) and layout.spells(word, limit)
    } else {
      result.copy_limit is none
    }
  }

  scratch_size = layout.parse_size(options.scratch) catch problem {
    fail Failure.bad_input("--scratch: {problem.message()}")
  }

  copy_limit: CopyLimit? = if options.max_copy is some(word) { read_copy_limit(word) } else { none }
  before = read_layout(options.before)
  after = read_layout(options.after)
  Migration(before, after, scratch_size, options.resumable, copy_limit) catch e {
    fail Failure.bad_input(e.message())
  }
}

fn verified_plan(take migration: Migration) -> Verified {
  claim if succeeds { identical(result.migration, old migration) }
  claim fails == rules.is_stuck(old migration)

  steps = planner.plan(migration) catch _ { fail Failure.impossible }
  verifier.verify(migration, steps) catch flaw { panic("the planner has a bug: {flaw.message}") }
}

// Returns none for a count that's beyond 2^56, and so is too large for any program.
fn read_count(word: Str) -> Size? {
  claim if succeeds and result is some(count) { layout.spells(word, count) }

  layout.parse_size(word) catch problem {
    if layout.is_numeral(word) { return none }
    fail Failure.bad_input("--locate: {problem.message()}")
  }
}

fn locate(options: Options, word: Str) -> Located {
  claim if succeeds {
    layout.spells(word, result.count) and any read_migration(given) returned asked {
      identical(given, options) and identical(result.verified.migration, asked)
    }
  }

  claim if fails :impossible {
    any read_migration(_) returned asked { rules.is_stuck(asked) }
  }

  if not options.resumable { fail Failure.bad_input("--locate needs --resumable") }
  wanted = read_count(word)
  verified = verified_plan(read_migration(options))
  total = verified.steps.size
  if wanted is some(count) and count <= total { return locator.locate(verified, count) }
  noun = if total == 1 { "step" } else { "steps" }
  fail Failure.bad_input("--locate: `{word}` is too large, since the program has {total} {noun}")
}

fn run(options: Options) {
  // It writes one listing, of a verified program for the layouts that were asked for.
  claim before listing.write(verified, _) {
    any read_migration(given) returned asked {
      identical(given, options) and identical(verified.migration, asked)
    }
  }

  // With --locate it writes the places in such a program instead, after the count that was given.
  claim before listing.write_places(located, _) {
    options.locate is some(word)
      and layout.spells(word, located.count)
      and any read_migration(given) returned asked {
        identical(given, options) and identical(located.verified.migration, asked)
      }
  }

  claim listing.write.calls.size + listing.write_places.calls.size <= 1
  claim if succeeds {
    if options.locate is none { listing.write returned _ } else { listing.write_places returned _ }
  }

  claim if fails :impossible {
    any read_migration(_) returned asked { rules.is_stuck(asked) }
  }

  {
    if options.locate is some(word) {
      located = locate(options, word)
      io.with_stdout(emit => listing.write_places(located, emit))
    } else {
      verified = verified_plan(read_migration(options))
      io.with_stdout(emit => listing.write(verified, emit))
    }
  } catch io.Error(e) {
    fail Failure.write_failed("the output is incomplete: {e.text()}")
  }
}

// Prints the message on standard error, with any control characters escaped, and returns the code.
fn report_error(exit_code: u8, message: Str) -> u8 {
  io.report(exit_code, "relayout: {system.unquoted_line(message)}")
}

fn main() -> u8 {
  options = cli.read<Options>("relayout") catch e { return cli.report(e) }
  run(options) catch failure {
    return match failure {
      :impossible =>
        report_error(1, "the region is full, so this needs --scratch of 1 byte or more")
      :bad_input(message) => report_error(2, message)
      :write_failed(message) => report_error(3, message)
    }
  }

  0
}
