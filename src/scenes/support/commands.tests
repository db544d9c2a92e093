// The usual command lines, and ways to wait for a run and to read what it did.
import json
import tasks
import server/scenarios { CommandResult, HostProcess, read_file_bytes, run_command }
import /src/events

with scenarios

pub const usual = "brain --helper mesh"
pub const keeping = "{usual} --state kept"
pub const one_echo = "brain --helper echo --jobs 1"

pub fn pass(time: Duration) { _ = tasks.sleep(time) }

pub fn finish(process: HostProcess) -> Int? {
  process.close_input()
  process.wait_for_exit(1h)
}

pub fn lines(each_line: [Str]) -> Text { each_line.map(line => "{line}\n").join("") }

pub fn events_in(stdout: Str) -> List<events.Event> {
  stdout.lines().map(line => json.try_decode<events.Event>(line) else panic("not an event: {line}"))
}

pub fn shapes_in(stdout: Str) -> List<Text> {
  events_in(stdout)
    .filter_map(event => if event is :shape(it) { copy it.shape.trim() } else { none })
}

pub fn resumed(line: Size, owed: [Size] = []) -> events.Event {
  :resumed(events.Resumed { line, owed })
}

pub const fewer_helpers =
  "follower: too many files are open, so fewer helpers are running than --jobs allows\n"

// The cells that helpers have been started for, in order.
pub fn requests() -> Text {
  Exec.calls.filter(call => call[0] == "mesh").map(call => copy call[1]).join(" ")
}

pub fn saved_state() -> List<u8>? { read_file_bytes("kept/journal") }

// The run exits with 2, prints no event and leaves the state as it was.
pub fn expect_refusal(command: Str, input: Str, message: Str) {
  earlier = saved_state()
  expect run_command(command, input: input)
    == CommandResult { exit_code: 2, stderr: "follower: {message}\n" }
  expect saved_state() == earlier
}
