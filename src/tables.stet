// Reads the three CSV tables that describe the brain before any edits.
import csv
import io
import xxh
import ./cells { CellId, Cells }
import ./contacts { Contacts }
import ./groups { Fragment }
import ./links { Links }

// The fragments' names, in their table's order.
pub type Names { names: List<Text> = [], positions: Map<Text, Fragment> = Map() }

pub type NameProblem = not_a_word(Text) | repeated(Text) | unknown(Text) | same_twice(Text)

pub fn NameProblem.message(self) -> Text {
  match self {
    :not_a_word(name) => "a fragment's name has to be one word, and `{name}` isn't"
    :repeated(name) => "fragment {name} is listed twice"
    :unknown(name) => "there's no fragment {name}"
    :same_twice(name) => "fragment {name} can't be linked to itself"
  }
}

// A name has to be one word so that an edit can refer to it.
pub fn Names.add(edit self, name: Str) {
  if name.is_empty() or name.bytes.any(byte => byte <= ' ') { fail NameProblem.not_a_word(name) }
  if @positions.has(name) { fail NameProblem.repeated(name) }
  @positions[name] = @names.size
  @names.push(name)
}

pub fn Names.find(self, name: Str) -> Fragment {
  @positions.get(name) else fail NameProblem.unknown(name)
}

pub fn Names.find_link_ends(self, a: Str, b: Str) -> (Fragment, Fragment) {
  ends = (@find(a), @find(b))
  if ends.0 == ends.1 { fail NameProblem.same_twice(a) }
  ends
}

pub data Brain { names: Names, cells: Cells, contacts: Contacts }

// The names are those of just the cell's fragments, each once and in their table's order.
pub spec fn Brain.names_cell(self, names: [Text], cell: CellId) -> Bool {
  members = @cells.members(cell, @cells.fragment_count())
  names.size == members.size
    and every at, fragment in members { @names.names.get(fragment) == names[at] }
}

// Returns the names of a current cell's fragments, in their table's order.
pub fn Brain.fragment_names(self, cell: CellId) -> List<Text> {
  claim @names_cell(result, cell)

  @cells.fragments_in_order(cell).map(fragment => copy @names.names[fragment])
}

pub data BadTable { message: Text }

// Passes `handle` each row, and the positions in it of the named columns.
fn for_each_row(
  file: Str,
  text: Str,
  columns: [Str],
  handle: fn([Text], [Size]) fails NameProblem,
) {
  {
    var reader = csv.named_reader(text, ',')
    positions: List<Size> = columns.map(column => {
      reader.names.find_where(name => name == column)
        else fail BadTable { message: "{file}: there's no column named {column}" }
    })

    while reader.next() {
      handle(reader.row, positions) catch problem {
        fail BadTable { message: "{file}: line {reader.line}: {problem.message()}" }
      }
    }
  } catch csv.ParseError(e) {
    fail BadTable { message: "{file}: line {e.line}: {e.kind.message()}" }
  }
}

pub fn parse(fragments_csv: Str, links_csv: Str, contacts_csv: Str) -> Brain {
  var names = Names {}
  for_each_row("fragments.csv", fragments_csv, ["fragment"], (row, at) => names.add(row[at[0]]))

  var linked = Links.new(names.names.size)
  for_each_row("links.csv", links_csv, ["a", "b"], (row, at) => {
    (a, b) = names.find_link_ends(row[at[0]], row[at[1]])
    _ = linked.join(a, b)
  })

  var touching = Contacts.new(names.names.size)
  for_each_row("contacts.csv", contacts_csv, ["pre", "post"], (row, at) => {
    touching.add(names.find(row[at[0]]), names.find(row[at[1]]))
  })

  Brain { names, cells: Cells.new(linked), contacts: touching }
}

// The tables as they are on the disk.
pub data Files { fragments: Text, links: Text, contacts: Text }

pub fn read_files(folder: Path) -> Files {
  Files {
    fragments: io.read_text("{folder}/fragments.csv"),
    links: io.read_text("{folder}/links.csv"),
    contacts: io.read_text("{folder}/contacts.csv"),
  }
}

// Tells a later run whether a table's bytes are the same.
pub data Fingerprint { name: Text, checksum: u64 }

pub fn Files.fingerprints(self) -> List<Fingerprint> {
  [
    Fingerprint { name: "fragments.csv", checksum: xxh.xxh64(@fragments) },
    Fingerprint { name: "links.csv", checksum: xxh.xxh64(@links) },
    Fingerprint { name: "contacts.csv", checksum: xxh.xxh64(@contacts) },
  ]
}
