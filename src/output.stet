// Standard output, which a run with --state syncs if it's a regular file.
import io

pub type Output {
  file: io.File? = none,  // This is only for syncing, and is none if there's no way to.
  pub readonly is_synced: Bool = true,
}

// For a run without --state.
pub fn Output.never_synced() -> Output { Output {} }

pub fn Output.open() -> Output {
  Output { file: open_file() catch io.Error { reason: :denied | :missing, .. } { none } }
}

fn open_file() -> io.File? {
  if io.stat("/dev/stdout")?.kind == :file { io.open("/dev/stdout") } else { none }
}

pub fn Output.write(edit self, text: Str) {
  if @file is not none and not text.is_empty() { @is_synced = false }
  io.write_stdout(text)
}

pub fn Output.sync(edit self) {
  if @file is some(file) {
    // These two mean that its file system has no syncs, and not that the disk has failed.
    file.sync() catch io.Error { reason: :invalid | :unsupported, .. } { @file = none }
  }

  @is_synced = true
}
