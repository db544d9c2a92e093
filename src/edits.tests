fn two_fragments() -> Brain { tables.parse("fragment\nx\ny\n", "a,b\n", "pre,post\n") }

test "spacing, blank lines and comments don't matter" {
  brain = two_fragments()
  expect parse(" cut\ty  x \r\n", brain) == Edit { action: :cut, a: 1, b: 0 }
  expect parse("\u{feff}join x y\n", brain) == Edit { action: :join, a: 0, b: 1 }
  expect parse(each("\n", " \r\n", "# join x y\n", "# the end"), brain) is none
}

test "a line that isn't a whole edit is refused" {
  brain = two_fragments()
  expect parse(each("join x\n", "join x y x\n", "merge x y\n"), brain) fails :not_an_edit
  expect parse(concat(["join x ", [u8(0xff), '\n']]), brain) fails :not_an_edit
  expect parse("join x y", brain) fails :unfinished_line
  expect parse("join x z\n", brain) fails :bad_name(:unknown("z"))
  expect parse("join x x\n", brain) fails :bad_name(:same_twice("x"))
}

test "only a link that exists can be cut" {
  var brain = two_fragments()
  expect Edit { action: :cut, a: 0, b: 1 }.apply(edit brain) fails :no_such_link
}
