// A simulated machine that only has enough open files for so many helpers at once.
import exec { ChildId, Command, Exec, Start }

pub port Starts {
  note(child: ChildId?)
  children() -> List<ChildId>
}

pub shared type StartLog { pub started: List<ChildId> = [], pub refused: Int = 0 }

pub StartLog is Starts {
  fn note(edit self, child: ChildId?) {
    if child is some(id) { @started.push(id) } else { @refused += 1 }
  }

  fn children(self) -> List<ChildId> { @started }
}

pub data ScarceFiles { room: Int }

pub ScarceFiles is Exec {
  fn spawn(self, run: Command, options: Start) -> Exec.spawn {
    if Starts.children().count(child => not Exec.has_ended(child)) >= @room {
      Starts.note(none)
      return :failed(:too_many)
    }

    :started(child) = exec.start(run, options) else panic("the simulated helper always starts")
    Starts.note(child.id())
    :started(child)
  }

  // Only std/exec can pass these on.
  fn find(self, _run: Command, _options: Start) -> Exec.find { :found }

  fn replace(self, _run: Command, _options: Start) -> Exec.replace {
    panic("the follower doesn't use it")
  }

  forward report_invalid,
    stream,
    wait,
    wait_without_reaping,
    defer_reaping,
    killed_leftovers,
    wait_for_any,
    has_ended,
    resource_usage,
    signal,
    attach_to_task,
    pid,
    standard_stream,
    inherited,
    open_stream,
    adopt_orphans,
    adopted,
    unreaped,
    take_adopted,
    signal_adopted,
    reap,
    modes,
    set_modes,
    resize,
    window_size,
    control_line,
    line_status,
    foreground,
    set_foreground,
    reclaim_foreground,
    pipe,
    open_terminal,
    terminal_name,
    from_file,
    from_file_at_end,
    sandbox_replacement
}
