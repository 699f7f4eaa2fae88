import ./samples { entries_of }

fn of_meanings(short: Str) -> List<List<Lesson>?> {
  entry = entries_of("lx Ꭰ; {short}")[0]
  var found = List<List<Lesson>?>()
  for at, lessons in of_fields(entry) {
    if entry.fields[at].tag.role == :meaning { found.push(lessons) }
  }

  found
}

test "a lesson field holds whole numbers" {
  expect parse("0, 12 3") == [0, 12, 3] and parse("") == []
  expect parse("1,\u{a0}2\t3") == [1, 2, 3]
  expect parse(each("one", "-1", "1.5", "1-3", "2a", "9223372036854775808")) is none
}

test "a meaning's own lessons replace its headword's" {
  expect of_meanings("ls 1; ge a; xv; ge b; ls 2; ls 3") == [[1], [2, 3]]
}

test "a lesson at the end of an entry is the last meaning's alone" {
  expect of_meanings("ge a; xv; ge b; ls 2") == [none, [2]]
}

test "an empty, restricted or mistyped lesson takes a meaning out of its headword's lesson" {
  expect of_meanings("ls 1; ge a; {each("ls", "ls! 2", "ls two")}") == [[]]
}
