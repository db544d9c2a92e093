// follower FOLDER --helper PROGRAM [options]
//
// Follows the edits on standard input, and reports on standard output. README.md has the formats.
import cli
import io
import sockets
import system
import ./follower
import ./helpers
import ./journal
import ./output { Output }
import ./progress { Progress }
import ./schedule { Policy }
import ./tables { Brain }
import ./tracker { Tracker }

// Applies proofreaders' edits to cells, and publishes the shapes of changed or wanted cells.
data Options {
  folder: cli.File,          // where fragments.csv, links.csv and contacts.csv are
  helper: cli.Setting,       // the program that makes a cell's shape
  jobs: AtLeastOne = 4,      // how many helpers may run at once
  settle: Delay = 5s,        // how long a cell has to go unedited before its shape is requested
  timeout: Timeout?,         // how long a helper may take, if there's to be a limit
  attempts: AtLeastOne = 3,  // how many times to try each shape
  retry_delay: Delay = 5s,   // how long to wait after a helper fails

  max_shape_bytes: AtLeastOne = 268_435_456,  // how many bytes a helper may print

  state_folder: cli.File?,  // where to keep what has been done, so that a later run can carry on
}

Options is cli.Cli {
  folder as "FOLDER"
  helper as "--helper PROGRAM"
  state_folder as "--state FOLDER"
}

type AtLeastOne = Int where it >= 1
type Delay = Duration where it >= 0s
type Timeout = Duration where it > 0s

fn report(exit_code: u8, message: Str) -> u8 {
  io.report(exit_code, "follower: {system.unquoted_line(message)}")
}

fn report_helper(options: Options, reason: Str) -> u8 {
  report(2, "can't run {options.helper.text()}: {reason}")
}

// The history is none for a first run.
data Loaded { brain: Brain, state: Progress, stdout: Output, history: progress.History? }

fn load(options: Options) -> Loaded {
  files = tables.read_files(options.folder.path())

  // This comes before the parsing, or a change to one table could be blamed on another.
  (state, history) = if options.state_folder is some(folder) {
    progress.open(folder.path(), files.fingerprints())
  } else {
    (Progress.never_saved(), none)
  }

  brain = tables.parse(files.fragments, files.links, files.contacts)
  stdout = if options.state_folder is none { Output.never_synced() } else { Output.open() }
  Loaded { brain, state, stdout, history }
}

fn follow(take loaded: Loaded, options: Options) -> u8 {
  Loaded { brain, state, stdout, history } = take loaded
  helper_options = helpers.Options {
    program: options.helper,
    max_running: options.jobs,
    time_limit: options.timeout else forever,
    max_shape_bytes: options.max_shape_bytes,
  }

  policy = Policy {
    settle: options.settle,
    attempts: options.attempts,
    retry_delay: options.retry_delay,
  }

  problems = follower.run(
    Tracker.new(brain, policy),
    helper_options,
    state,
    stdout,
    history,
  ) catch stop {
    return match stop {
      :input_failed(reason) => report(2, "can't read the edits: {reason}")
      :input_differs(line) => report(2, "line {line} isn't the one that an earlier run dealt with")
      :input_lacks(line) =>
        report(2, "the input ended without line {line}, which an earlier run dealt with")
      :output_lost(e) => report(3, "output was lost: {e}")
      :cannot_save(e) => report(3, "can't write the state: {e}")
      :cannot_run(reason) => report_helper(options, reason)
      :signaled => 1  // main ends by the signal.
    }
  }

  if problems.refused_edits == 0 and problems.failed_shapes == 0 { return 0 }
  report(1, "edits refused: {problems.refused_edits}, shapes failed: {problems.failed_shapes}")
}

fn main() -> u8 {
  options = cli.read<Options>("follower") catch e { return cli.report(e) }
  if helpers.why_unusable(options.helper.setting()) is some(reason) {
    return report_helper(options, "{reason}")
  }

  // It's optional so that the closure below can take it without a copy.
  var loaded: Loaded? = load(options) catch e {
    return match e {
      tables.BadTable(bad) => report(2, bad.message)
      progress.ChangedTables(changed) =>
        report(2, "changed since the first run: {changed.names.join(", ")}")
      journal.InUse(_) => report(2, "another follower is using the state's folder")
      journal.Damaged(_) => report(2, "the state is damaged")
      io.Error(unusable) => report(2, "{unusable}")
    }
  }

  // From here on a signal cancels the work, which then needs long enough to stop its helpers.
  (exit_code, received) = sockets.until_signal([:int, :term, :hup], helpers.grace * 3, () => {
    follow(loaded.take() else panic("this runs once"), options)
  })

  if received is some(signal) { Signals.exit_with_signal(signal) }
  exit_code
}
