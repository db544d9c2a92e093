// Decides when to sync what hasn't been. It's told the time, and uses no ports.
//
// Waiting edits come before shapes, and on a slow disk another edit can arrive during every sync.
// So while edits are trickling in, a sync is put off to leave time for the shapes.

const quiet_time = 250ms  // A trickle is over once no edit has come for this long.
const max_delay = 1s

pub data SyncTimer {
  trickle_ends: MonotonicTime = MonotonicTime.distant_past(),
  // The first time since the last sync that no input was waiting. The delay counts from then, so
  // that neither a sync nor the edits that it held up can use it all.
  caught_up_at: MonotonicTime? = none,
}

pub fn SyncTimer.note_edits(edit self, now: MonotonicTime) { @trickle_ends = now + quiet_time }

pub fn SyncTimer.note_end_of_edits(edit self, now: MonotonicTime) { @trickle_ends = now }

pub fn SyncTimer.note_pause(edit self, now: MonotonicTime) {
  @caught_up_at = @caught_up_at else now
}

pub fn SyncTimer.note_sync(edit self) { @caught_up_at = none }

pub type Advice =
  // The delay only starts at a pause, so find out at once whether any input is waiting. That goes
  // even if everything is synced, or an edit that comes after a long silence would be put off.
  | look_for_pause
  | nothing_to_sync
  | sync_in(Duration)
  | sync_now

pub fn SyncTimer.advice(self, is_synced: Bool, now: MonotonicTime) -> Advice {
  since = @caught_up_at else return :look_for_pause
  if is_synced { return :nothing_to_sync }
  due = min(@trickle_ends, since + max_delay)
  if due <= now { :sync_now } else { :sync_in(due - now) }
}
