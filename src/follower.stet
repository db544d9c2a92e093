// The event loop, which owns all the state.
import io
import streams
import system
import ./edits
import ./events { Edited, Event, Refused, Start }
import ./tables { Brain }

const chunk_bytes = 1 << 16

pub type Stop = input_failed(system.FsError) | output_lost(io.Error) | canceled

// What went wrong in a run that reached the end of its input.
pub data Problems { refused_edits: Int = 0 }

type Follower {
  brain: Brain,
  input: streams.LineReader,
  has_input_ended: Bool = false,
  problems: Problems = Problems {},
}

// Follows the edits on standard input until it ends.
pub fn run(take brain: Brain) -> Problems {
  var follower = Follower { brain, input: streams.LineReader.new(system.no_limit) }
  follower.print_starting_cells()
  while not follower.has_input_ended {
    match Stdin.read(chunk_bytes) {
      :ok(chunk) => follower.apply_input(chunk)
      :closed => {
        follower.has_input_ended = true
        follower.apply_input([])
      }
      :failed(reason) => fail Stop.input_failed(reason)
      :malformed => fail Stop.input_failed(:other)
      :timed_out | :canceled => fail Stop.canceled
    }
  }

  follower.problems
}

fn Follower.print(edit self, lines: Str) {
  io.write_stdout(lines) catch e { fail Stop.output_lost(e) }
}

fn Follower.print_starting_cells(edit self) {
  var lines = ""
  for cell in 1..=@brain.cells.last_id() {
    lines.add(Event.start(Start { cell, fragments: @brain.fragment_names(cell) }).line())
    if lines.size >= chunk_bytes { @print(replace(edit lines, "")) }
  }

  @print(lines)
}

fn Follower.apply_input(edit self, take chunk: List<u8>) {
  var lines = ""
  while @next_line(edit chunk) {
    if @apply_line() is some(event) { lines.add(event.line()) }
  }

  @print(lines)
}

fn Follower.next_line(edit self, edit chunk: List<u8>) -> Bool {
  @input.next_from_buffer(edit chunk, @has_input_ended) catch _ { panic("a line has no limit") }
}

// Applies the input's current line, and returns what to report, unless it's blank or a comment.
fn Follower.apply_line(edit self) -> Event? {
  line = @input.number
  {
    next = try edits.parse(@input.line_with_ending(), @brain)
    change = next.apply(edit @brain)
    Event.edited(Edited { line, retired: change.retired, created: change.created })
  } catch refusal {
    @problems.refused_edits += 1
    Event.refused(Refused { line, reason: refusal.message() })
  }
}
