// Makes several runs on one state, and has a `Subscriber` check each.
import server/scenarios { HostProcess, start_command }
import ./commands { events_in, finish, keeping, pass, requests }
import ./model { Model }
import ./steps { Step }
import ./subscriber { Subscriber }

// All the runs on one state, and the log that they follow.
pub data Series {
  expected: Model,
  log: List<Text> = [],
  subscriber: Subscriber = Subscriber {},
  requests_seen: Size = 0,
}

pub fn Series.add(edit self, step: Step) -> Text {
  line = step.make(edit @expected, 0s)
  @log.push(line)
  line
}

pub fn Series.check(edit self, process: HostProcess, was_cut_off: Bool) {
  requested = requests().words().list().map(cell => Size(cell.to_int() else panic("a cell")))
  printed = events_in(process.stdout())
  @subscriber.check_run(@expected, printed, requested[@requests_seen..], was_cut_off)
  @requests_seen = requested.size
  if process.exit_code() is some(code) and code <= 1 {
    expect code == Int(printed.any(event => event is :refused(_) | :failed(_)))
  }
}

// Starts a run whose replay stalls just before the last line that has been reported.
pub fn Series.start(self, command: Str) -> HostProcess {
  process = start_command(command)
  stall = max(@subscriber.last_line - 1, 0)
  earlier_requests = requests()
  process.type_text(@log[..stall].join(""))
  pass(1m)
  if @subscriber.last_line > 0 {
    expect process.stdout() == "" and requests() == earlier_requests
  }

  process.type_text(@log[stall..].join(""))
  process
}

pub fn Series.finish(edit self) {
  process = @start(keeping)
  expect finish(process) is some(0 | 1)
  @check(process, was_cut_off: false)
  expect @subscriber.has_everything(@expected)
}
