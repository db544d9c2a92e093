// What --state keeps: the lines that have been dealt with, and what has been printed.
//
// Printing and saving can't be done as one. So each print has a `prepare_` call before it, which
// takes the room that its entry needs, and a `confirm` after it, which makes the entry count.
import bytes { Bytes }
import ./cells { CellId }
import ./journal { Damaged, Journal }
import ./tables { Fingerprint }

type Entry =
  | started(List<Fingerprint>)  // The `start` events for these tables have all been printed.
  | lines(List<u8>)             // These came next in the input, and their events may have got out.
  | reported(Size)              // The events of the lines up to this one have all been printed.
  | published(CellId)

Entry is Bytes { is_saved = true }

// What the earlier runs did.
pub data History {
  tables: List<Fingerprint>,
  log: List<u8> = [],  // The whole lines that the input has to begin with.
  reported_line: Size = 0,
  published: Set<CellId> = Set(),
}

// Returns none if no run has got as far as printing all its `start` events.
fn history_in(committed: [u8]) -> History? {
  if committed.is_empty() { return none }
  var at = 0
  some(:started(tables)) = bytes.try_decode_at<Entry>(committed, edit at) else fail Damaged {}
  var history = History { tables }
  while at < committed.size {
    match bytes.try_decode_at<Entry>(committed, edit at) {
      some(:lines(lines)) => history.log.extend(lines)
      some(:reported(line)) => history.reported_line = line
      some(:published(cell)) => _ = history.published.add(cell)
      some(:started(_)) | none => fail Damaged {}
    }
  }

  history
}

pub data ChangedTables { names: List<Text> }

pub type Progress {
  journal: Journal? = none,
  tables: List<Fingerprint> = [],
  earlier_lines: Size = 0,  // How many lines the earlier runs saved.
  // These two are for the lines that have been added since the last `prepare_lines`.
  unsaved_lines: List<u8> = [],
  last_added: Size? = none,
}

// For a run without --state.
pub fn Progress.never_saved() -> Progress { Progress {} }

// The history is none for a first run.
pub fn open(folder: Path, take tables: List<Fingerprint>) -> (Progress, History?) {
  (opened, committed) = journal.open(folder)
  history = history_in(committed) else return (Progress { journal: opened, tables }, none)
  changed = tables.filter(each => not history.tables.has(each))
  if not changed.is_empty() {
    fail ChangedTables { names: changed.map(each => copy each.name) }
  }

  earlier_lines = history.log.count(byte => byte == '\n')
  (Progress { journal: opened, tables, earlier_lines }, history)
}

fn Progress.stage(edit self, entry: Entry) {
  if edit @journal is some(opened) { opened.stage(bytes.encode(entry)) }
}

fn Progress.commit(edit self) {
  if edit @journal is some(opened) { opened.commit() }
}

pub fn Progress.prepare_start(edit self) { @stage(:started(@tables)) }

pub fn Progress.prepare_shape(edit self, cell: CellId) { @stage(:published(cell)) }

// Takes note of a line that has yet to be reported. `line` includes its line ending, and doesn't
// count if it has none.
pub fn Progress.add_line(edit self, number: Size, line: [u8]) {
  if @journal is none or not line.ends_with("\n") { return }
  if number > @earlier_lines { @unsaved_lines.extend(line) }
  @last_added = number
}

// The lines themselves are committed at once. Once any part of their events may have been seen, a
// later run mustn't give their identifiers to other cells, or publish the cells that they retired.
pub fn Progress.prepare_lines(edit self) {
  claim if succeeds and old @last_added is not none and not (old @unsaved_lines).is_empty() {
    Progress.commit returned _
  }

  claim before Progress.commit(_) {
    Progress.stage.calls.size == 1
      and Progress.stage(entry: Entry.lines(old @unsaved_lines)) returned _
  }

  last = @last_added.take() else return
  if not @unsaved_lines.is_empty() {
    @stage(:lines(replace(edit @unsaved_lines, [])))
    @commit()
  }

  @stage(:reported(last))
}

// Takes note that what was prepared has all been printed.
pub fn Progress.confirm(edit self) { @commit() }

pub fn Progress.is_synced(self) -> Bool { @journal?.is_synced else true }

pub fn Progress.sync(edit self) {
  if edit @journal is some(opened) { opened.sync() }
}
