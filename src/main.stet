// relayout OLD NEW [--scratch BYTES] [--resumable]
import cli
import io
import system
import ./layout { Layout }
import ./listing
import ./migration { Migration }
import ./planner
import ./rules
import ./verifier { Verified }

// Prints the copies that turn the layout OLD into the layout NEW.
data Options {
  before: cli.File,
  after: cli.File,
  scratch: Text = "0",  // how many bytes outside the region may be used
  resumable: Bool,      // plan steps that can be repeated after a power cut
}

Options is cli.Cli {
  before as "OLD", after as "NEW", scratch as "-s --scratch BYTES"
}

type Failure = impossible | bad_input(Text) | write_failed(Text)

fn read_layout(file: cli.File) -> Layout {
  claim if succeeds {
    any io.read_text(path, _) returned text { path == file.path() and result.is_given_by(text) }
  }

  text = io.read_text(file.path()) catch e { fail Failure.bad_input("{e.unquoted()}") }
  layout.parse(text) catch e {
    fail Failure.bad_input("{file.text()}:{e.line_number}: {e.problem.message()}")
  }
}

fn read_migration(options: Options) -> Migration {
  claim if succeeds {
    layout.spells(options.scratch, result.scratch_size)
      and result.is_resumable == options.resumable
      and any read_layout(old_file) returned was {
        any read_layout(new_file) returned now {
          identical(old_file, options.before)
            and identical(new_file, options.after)
            and result.goes_between(was, now)
        }
      }
  }

  scratch_size = layout.parse_size(options.scratch) catch problem {
    fail Failure.bad_input("--scratch: {problem.message()}")
  }

  before = read_layout(options.before)
  after = read_layout(options.after)
  Migration(before, after, scratch_size, options.resumable) catch e {
    fail Failure.bad_input(e.message())
  }
}

fn verified_plan(take migration: Migration) -> Verified {
  claim if succeeds { identical(result.migration, old migration) }
  claim fails == rules.is_stuck(old migration)

  steps = planner.plan(migration) catch _ { fail Failure.impossible }
  verifier.verify(migration, steps) catch flaw { panic("the planner has a bug: {flaw.message}") }
}

fn run(options: Options) {
  // It writes one listing, of a verified program for the layouts that were asked for.
  claim before listing.write(verified, _) {
    any read_migration(given) returned asked {
      identical(given, options) and identical(verified.migration, asked)
    }
  }

  claim listing.write.calls.size <= 1
  claim if succeeds { listing.write returned _ }
  claim if fails :impossible {
    any read_migration(_) returned asked { rules.is_stuck(asked) }
  }

  verified = verified_plan(read_migration(options))
  io.with_stdout(emit => listing.write(verified, emit)) catch e {
    fail Failure.write_failed("the output is incomplete: {e.text()}")
  }
}

// Prints the message on standard error, with any control characters escaped, and returns the code.
fn report_error(exit_code: u8, message: Str) -> u8 {
  io.report(exit_code, "relayout: {system.unquoted_line(message)}")
}

fn main() -> u8 {
  options = cli.read<Options>("relayout") catch e { return cli.report(e) }
  run(options) catch failure {
    return match failure {
      :impossible =>
        report_error(1, "the region is full, so this needs --scratch of 1 byte or more")
      :bad_input(message) => report_error(2, message)
      :write_failed(message) => report_error(3, message)
    }
  }

  0
}
