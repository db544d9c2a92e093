// follower FOLDER
//
// Follows the edits on standard input, and reports on standard output. README.md has the formats.
import cli
import io
import system
import ./events { Event, Start }
import ./tables { Brain }

// Applies proofreaders' edits to cells, and publishes the shapes of those that changed.
data Options {
  folder: cli.File,  // where fragments.csv, links.csv and contacts.csv are
}

Options is cli.Cli { folder as "FOLDER" }

const output_batch_bytes = 1 << 16

fn print_starting_cells(brain: Brain) {
  var lines = ""
  for cell in 1..=brain.cells.last_id() {
    lines.add(Event.start(Start { cell, fragments: brain.fragment_names(cell) }).line())
    if lines.size >= output_batch_bytes { io.write_stdout(replace(edit lines, "")) }
  }

  io.write_stdout(lines)
}

fn report(exit_code: u8, message: Str) -> u8 {
  io.report(exit_code, "follower: {system.unquoted_line(message)}")
}

fn main() -> u8 {
  options = cli.read<Options>("follower") catch e { return cli.report(e) }
  brain = tables.load(options.folder.path()) catch e {
    return match e {
      tables.BadTable(bad) => report(2, bad.message)
      io.Error(unreadable) => report(2, "{unreadable}")
    }
  }

  print_starting_cells(brain) catch e { return report(3, "output was lost: {e}") }
  0
}
