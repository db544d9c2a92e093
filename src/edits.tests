fn two_fragments() -> Brain { tables.parse("fragment\nx\ny\n", "a,b\n", "pre,post\n") }

test "spacing, blank lines and comments don't matter" {
  brain = two_fragments()
  expect parse(" cut\ty  x \r\n", brain) == :make(Edit { action: :cut, a: 1, b: 0 })
  expect parse("\u{feff}join x y\n", brain) == :make(Edit { action: :join, a: 0, b: 1 })
  expect parse(each(" want\t10 \r\n", "\u{feff}want 10\n"), brain) == :want(10)
  expect parse(each("\n", " \r\n", "# join x y\n", "# the end"), brain) is none
}

test "a line that isn't a whole edit is refused" {
  brain = two_fragments()
  expect parse(each("join x\n", "join x y x\n", "merge x y\n"), brain) fails :not_an_edit
  expect parse(concat(["join x ", [u8(0xff), '\n']]), brain) fails :not_an_edit
  expect parse("join x y", brain) fails :unfinished_line
  expect parse("join x z\n", brain) fails :bad_name(:unknown("z"))
  expect parse("join x x\n", brain) fails :bad_name(:same_twice("x"))
}

test "a line that isn't a whole request is refused" {
  brain = two_fragments()
  expect parse(each("want\n", "want 1 2\n", "want 1 # why\n"), brain) fails :not_a_request
  expect parse(each("want 1", "want", "want 1\r"), brain) fails :unfinished_line
  expect parse(each("Want 1\n", "want1\n", "wanted 1\n"), brain) fails :not_an_edit
}

test "a word that the events wouldn't write isn't a cell" {
  brain = two_fragments()
  word = each("02", "+2", "-2", "-0", "2.0", "1_0", "x", "٢", "{Int.max_value()}", "9".repeat(30))
  expect parse("want {word}\n", brain) fails :no_such_cell(word)
  expect parse(concat(["want ", [u8(0xff), '\n']]), brain) fails :no_such_cell("\u{fffd}")
}

test "only a link that exists can be cut" {
  var brain = two_fragments()
  expect Edit { action: :cut, a: 0, b: 1 }.apply(edit brain) fails :no_such_link
}
