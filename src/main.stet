// follower FOLDER
//
// Follows the edits on standard input, and reports on standard output. README.md has the formats.
import cli
import io
import system
import ./follower
import ./tables

// Applies proofreaders' edits to cells, and publishes the shapes of those that changed.
data Options {
  folder: cli.File,  // where fragments.csv, links.csv and contacts.csv are
}

Options is cli.Cli { folder as "FOLDER" }

fn report(exit_code: u8, message: Str) -> u8 {
  io.report(exit_code, "follower: {system.unquoted_line(message)}")
}

fn main() -> u8 {
  options = cli.read<Options>("follower") catch e { return cli.report(e) }
  brain = tables.load(options.folder.path()) catch e {
    return match e {
      tables.BadTable(bad) => report(2, bad.message)
      io.Error(unreadable) => report(2, "{unreadable}")
    }
  }

  problems = follower.run(brain) catch stop {
    return match stop {
      :input_failed(reason) => report(2, "can't read the edits: {reason}")
      :output_lost(e) => report(3, "output was lost: {e}")
      :canceled => report(1, "stopped")
    }
  }

  if problems.refused_edits == 0 { return 0 }
  report(1, "edits refused: {problems.refused_edits}")
}
