test "columns are found by name, and others are ignored" {
  brain = parse("size,fragment\n9,c\n9,a\n9,b\n", "b,a\r\nb,c\r\n", "post,x,pre\na,1,b\na,2,b\n")
  expect brain.fragment_names(1) == ["c", "b"] and brain.fragment_names(2) == ["a"]
  expect brain.contacts.total == 2 and brain.contacts.outputs[2] == [1, 1]
}

test "a brain may be empty" {
  expect parse("fragment\n", "a,b\n", "pre,post\n").cells.last_id() == 0
}

fn problem(
  fragments_csv: Str = "fragment\nx\ny\n",
  links_csv: Str = "a,b\n",
  contacts_csv: Str = "pre,post\n",
) -> Text {
  _ = parse(fragments_csv, links_csv, contacts_csv) catch e { return e.message }
  "none"
}

test "a mistake is reported with its table and line" {
  expect problem("") == "fragments.csv: there's no column named fragment"
  expect problem("fragment\nx\nx\n") == "fragments.csv: line 3: fragment x is listed twice"
  expect problem("fragment\nx y\n")
    == "fragments.csv: line 2: a fragment's name has to be one word, and `x y` isn't"
  expect problem(links_csv: "a,b\nx,z\n") == "links.csv: line 2: there's no fragment z"
  expect problem(links_csv: "a,b\nx,x\n")
    == "links.csv: line 2: fragment x can't be linked to itself"
  expect problem(contacts_csv: "pre,post\nx,x\nz,x\n")
    == "contacts.csv: line 3: there's no fragment z"
  expect problem(contacts_csv: "pre,post\nx\n").starts_with("contacts.csv: line 2: ")
}
