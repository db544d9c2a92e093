// The tables that the scenes run on, and the events that several scenes expect of them.
import ./commands { lines }

pub data Tables { fragments: Text, links: Text, contacts: Text }

// Cell 1 is the ring a-b-c, cell 2 is d-e, and cell 3 is f.
pub const ring = Tables {
  fragments: "fragment\na\nb\nc\nd\ne\nf\n",
  links: "a,b\na,b\nb,c\nc,a\nd,e\n",
  contacts: "pre,post\na,d\na,d\nb,e\ne,f\nf,c\n",
}

pub const ring_cells = lines([
  `{"event":"start","cell":1,"fragments":["a","b","c"]}`,
  `{"event":"start","cell":2,"fragments":["d","e"]}`,
  `{"event":"start","cell":3,"fragments":["f"]}`,
])

// Cell 1 is the chain a-b-c, cell 2 is d, and cell 3 is e.
pub const chain = Tables {
  fragments: "fragment\na\nb\nc\nd\ne\n",
  links: "a,b\na,b\nb,c\n",
  contacts: "pre,post\na,b\nc,d\nd,a\ne,a\n",
}

pub const chain_cells = lines([
  `{"event":"start","cell":1,"fragments":["a","b","c"]}`,
  `{"event":"start","cell":2,"fragments":["d"]}`,
  `{"event":"start","cell":3,"fragments":["e"]}`,
])

// What `cut a b` leads to.
pub const chain_halves = lines([
  `{"event":"shape","cell":4,"fragments":["a"],"parents":[1],"ancestors":[1],`
    + `"outputs":[{"cell":5,"contacts":1}],`
    + `"inputs":[{"cell":2,"contacts":1},{"cell":3,"contacts":1}],"shape":"4\n"}`,
  `{"event":"shape","cell":5,"fragments":["b","c"],"parents":[1],"ancestors":[1],`
    + `"outputs":[{"cell":2,"contacts":1}],"inputs":[{"cell":4,"contacts":1}],"shape":"5\n"}`,
])

// What `join c d` or `join a d` leads to.
pub const chain_with_d = lines([
  `{"event":"shape","cell":4,"fragments":["a","b","c","d"],"parents":[1,2],"ancestors":[1,2],`
    + `"outputs":[{"cell":4,"contacts":3}],`
    + `"inputs":[{"cell":3,"contacts":1},{"cell":4,"contacts":3}],"shape":"4\n"}`,
])

// Cell 1 is the chain a-b-c, and cell 2 is d.
pub const two_cells = Tables {
  fragments: "fragment\na\nb\nc\nd\n",
  links: "a,b\na,b\nb,c\n",
  contacts: "pre,post\na,b\nc,d\nd,a\n",
}

// The tables of example/, where cell 1 is the ring a-b-c and cell 2 is d.
pub const example = Tables {
  fragments: "fragment\na\nb\nc\nd\n",
  links: "a,b\na,b\nb,c\nc,a\n",
  contacts: "pre,post\na,d\nb,d\nd,c\n",
}

// `two_cells` starts with these too.
pub const example_cells = lines([
  `{"event":"start","cell":1,"fragments":["a","b","c"]}`,
  `{"event":"start","cell":2,"fragments":["d"]}`,
])

// The fragments are a0, b0, a1, b1 and so on.
pub fn unlinked_pairs(count: Int) -> Tables {
  rows = List.filled_by(count, pair => "a{pair}\nb{pair}\n")
  Tables { fragments: "fragment\n{rows.join("")}", links: "a,b\n", contacts: "pre,post\n" }
}
