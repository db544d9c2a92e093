// Gets the output and the state to the disk, when the SyncTimer says to.
part of follower

// The output can be behind by itself, since an event such as `failed` doesn't change the state.
fn Follower.is_synced(self) -> Bool { @stdout.is_synced and @state.is_synced() }

fn Follower.sync_advice(self) -> sync_timer.Advice {
  @next_sync.advice(@is_synced(), Clock.monotonic())
}

// How long the loop may wait for input, as far as syncing goes.
fn Follower.max_wait_for_syncing(self) -> Duration {
  match @sync_advice() {
    :look_for_pause | :sync_now => 0s
    :sync_in(delay) => delay
    :nothing_to_sync => forever
  }
}

fn Follower.sync(edit self) {
  // The state says what has been printed, so that has to reach the disk first.
  claim before Progress.sync(_) { Output.sync returned _ }
  claim Output.write never called

  @pool.serve_during(() => @stdout.sync()) catch e { fail Stop.output_lost(e) }
  @pool.serve_during(() => @state.sync())
  @next_sync.note_sync()
}
