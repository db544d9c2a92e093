// A file that's added to in two steps. `stage` does all that needs room on the disk, and `commit`
// overwrites one byte, which still works once the disk is full and can't be left half done.
//
// That's the file's first byte, and it names one of the two slots that follow it. The slot has the
// size and the checksum of the committed bytes, which come next. Anything after those was staged by
// a run that then ended, and is ignored. So a kill can't be mistaken for damage, and nor can a file
// that was cut short be mistaken for a kill.
import io
import xxh { Xxh64 }

const mark_bytes = 1
const slot_bytes = 8 + 8  // A slot has a size and a checksum.
const head_bytes = mark_bytes + 2 * slot_bytes

// The marks differ in several bits, so that damage is unlikely to turn one into the other.
table Slot | mark: u8 | at: Int {
  first    | 'a'      | mark_bytes
  second   | 'Z'      | mark_bytes + slot_bytes
}

pub data Damaged {}
pub data InUse {}

pub type Journal {
  lock: io.Lock,
  file: io.File,
  current: Slot,
  // These two include what's staged.
  size: Size,
  checksum: Xxh64,
  has_staged: Bool = false,
  pub readonly is_synced: Bool = false,  // The last run may have ended before it synced.
}

fn Slot.other(self) -> Slot {
  if self is :first { :second } else { :first }
}

fn slot_for(size: Size, checksum: Xxh64) -> List<u8> {
  concat([u64(size).le_bytes(), checksum.digest().le_bytes()])
}

// Returns the size and the checksum of the bytes that the slot vouches for.
fn Slot.verify(self, contents: [u8]) -> (Size, Xxh64) {
  body = contents.slice(head_bytes, contents.size) else fail Damaged {}
  size = Size.of(contents.load_le64(@at)) else fail Damaged {}
  var checksum = Xxh64.new()
  checksum.add(body.slice(0, size) else fail Damaged {})
  if not contents[@at..].starts_with(slot_for(size, checksum)) { fail Damaged {} }
  (size, checksum)
}

// Returns the folder's journal, which is made if it's missing, and all that it has committed.
pub fn open(folder: Path) -> (Journal, List<u8>) {
  io.make_folders(folder)
  lock = io.lock("{folder}/", 0s) catch io.Error { reason: :busy, .. } { fail InUse {} }

  // A new journal appears with its head, so an empty file is damage too.
  path: Path = "{folder}/journal"
  empty = slot_for(0, Xxh64.new())
  if not io.exists(path) { io.save(path, concat([[Slot.first.mark], empty, empty])) }

  file = io.open_to_write(path, create: false)
  var contents = file.read_all()
  current = Slot.all.first_where(slot => contents.first() == slot.mark) else fail Damaged {}
  (size, checksum) = current.verify(contents)

  // If nothing has been staged since, the other slot is still as the commit before left it.
  if contents.size == head_bytes + size { _ = current.other().verify(contents) }

  contents.truncate(head_bytes + size)
  contents.remove_range(0, head_bytes)
  (Journal { lock, file, current, size, checksum }, contents)
}

// Writes bytes that a later run only sees once they've been committed.
pub fn Journal.stage(edit self, addition: [u8]) {
  @file.write_at(head_bytes + @size, addition)
  @size += addition.size
  @checksum.add(addition)
  @file.write_at(@current.other().at, slot_for(@size, @checksum))
  @has_staged = true
}

// Commits all that's staged. That's usually the record of something that has been done, so it goes
// ahead even after a signal.
pub fn Journal.commit(edit self) {
  if not @has_staged { return }
  as_cleanup(() => @file.write_at(0, [@current.other().mark]))
  (@current, @has_staged, @is_synced) = (@current.other(), false, false)
}

// Makes what's been committed safe from a power cut. Until then, one may lose it or damage the
// file.
pub fn Journal.sync(edit self) {
  @file.sync()
  @is_synced = true
}
