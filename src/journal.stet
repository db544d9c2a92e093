// A file that's added to in two steps. `stage` does the part that needs room on the disk, so that
// `commit` still works once the disk is full.
//
// The file's head has the size and the checksum of the bytes that have been committed, which follow
// it. Anything after those was staged by a run that then ended, and is ignored. So a kill can't be
// mistaken for damage, and nor can a file that was cut short be mistaken for a kill.
import io
import xxh { Xxh64 }

const head_bytes = 16

pub data Damaged {}
pub data InUse {}

pub type Journal {
  lock: io.Lock,
  file: io.File,
  // These two include what's staged.
  size: Size,
  checksum: Xxh64,
  has_staged: Bool = false,
  pub readonly is_synced: Bool = false,  // The last run may have ended before it synced.
}

fn head_of(size: Size, checksum: Xxh64) -> List<u8> {
  var head = List<u8>()
  head.put_le64(u64(size))
  head.put_le64(checksum.digest())
  head
}

// Returns the folder's journal, which is made if it's missing, and all that it has committed.
pub fn open(folder: Path) -> (Journal, List<u8>) {
  io.make_folders(folder)
  lock = io.lock("{folder}/", 0s) catch io.Error { reason: :busy, .. } { fail InUse {} }

  // A new journal appears with its head, so an empty file is damage too.
  path: Path = "{folder}/journal"
  if not io.exists(path) { io.save(path, head_of(0, Xxh64.new())) }

  file = io.open_to_write(path, create: false)
  head = file.read_exact(0, head_bytes) else fail Damaged {}
  size = Size.of(head.load_le64(0)) else fail Damaged {}
  if size > file.size() - head_bytes { fail Damaged {} }
  committed = file.read_exact(head_bytes, size) else fail Damaged {}

  var checksum = Xxh64.new()
  checksum.add(committed)
  if head != head_of(size, checksum) { fail Damaged {} }
  (Journal { lock, file, size, checksum }, committed)
}

// Writes bytes that a later run only sees once they've been committed.
pub fn Journal.stage(edit self, addition: [u8]) {
  @file.write_at(head_bytes + @size, addition)
  @size += addition.size
  @checksum.add(addition)
  @has_staged = true
}

// Commits all that's staged, by one write that's too small for a kill to tear. It's usually the
// record of something that has been done, so it goes ahead even after a signal.
pub fn Journal.commit(edit self) {
  if not @has_staged { return }
  as_cleanup(() => @file.write_at(0, head_of(@size, @checksum)))
  @has_staged = false
  @is_synced = false
}

// Makes what's been committed safe from a power cut. Until then, one may lose it or damage the
// file.
pub fn Journal.sync(edit self) {
  @file.sync()
  @is_synced = true
}
