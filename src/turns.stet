// Nothing else happens while edits are applied, and a chunk of cuts through a large cell can take
// minutes. So they're applied in turns, and after each there's a break for the helpers.
import ./helpers { Helpers }
import ./stop { heed_signals }

const turn_time = 10ms

// Every break begins with this, which is enough to read what's in the pipes and to refill them.
const short_break_time = 1ms

// A helper that reads or prints a lot spends most of a turn waiting on its pipe. It then gets a
// break that's this many times as long, so the turns add at most a quarter to its time.
const break_ratio = 4
const max_break_time = 5s  // A turn can seem to take hours, if the follower was suspended.

// A turn may span several chunks of input, and only the time spent applying them counts.
pub data Turn { length: Duration = 0s, counted_until: MonotonicTime = MonotonicTime.distant_past() }

pub fn Turn.begin_chunk(edit self) { @counted_until = Clock.monotonic() }

pub fn Turn.count_line(edit self) {
  now = Clock.monotonic()
  @length += now - @counted_until
  @counted_until = now
}

pub fn Turn.is_over(self) -> Bool { @length >= turn_time }

// Serves the helpers, heeds a signal and begins the next turn. The helpers' answers still wait for
// the rest of the edits.
pub fn Turn.take_break(edit self, edit pool: Helpers) {
  pool.serve_for(short_break_time)

  // With this much traffic, a pipe may have filled or run dry during the turn.
  if pool.traffic >= helpers.full_pipe_bytes {
    pool.serve_for(min(@length * break_ratio, max_break_time))
  }

  pool.reset_traffic()
  heed_signals()
  (@length, @counted_until) = (0s, Clock.monotonic())
}
