// What the follower prints: one JSON object on each line, whose "event" says which kind it is.
import json { Json }
import ./cells { CellId }

pub type Event = start(Start) | edited(Edited) | refused(Refused)

pub Event is Json { tag = :member("event") }

// A cell as it was before any edits.
pub data Start { cell: CellId, fragments: List<Text> }

// The edit on this line of the input was applied. Both lists are empty if it changed no cell.
pub data Edited { line: Size, retired: List<CellId>, created: List<CellId> }

pub data Refused { line: Size, reason: Text }

pub fn Event.line(self) -> Text { json.encode(self) + "\n" }
