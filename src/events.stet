// What the follower prints: one JSON object on each line, whose "event" says which kind it is.
import json { Json }
import ./cells { CellId }

pub type Event = start(Start)

pub Event is Json { tag = :member("event") }

// A cell as it was before any edits.
pub data Start { cell: CellId, fragments: List<Text> }

pub fn Event.line(self) -> Text { json.encode(self) + "\n" }
