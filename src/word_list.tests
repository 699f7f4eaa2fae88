import ./problems { Unreadable }
import ./samples { entries_of, sample_setup }

fn problems_of(short: Str) -> List<(Int, Text)> {
  _ = entries_of(short) catch Unreadable(e) {
    return e.problems.map(each => (each.line, each.message))
  }

  []
}

test "entries are sorted by the writers' order, and those that tie stay as typed" {
  // Unicode puts Ᏽ last, and the sample puts it after Ꮍ.
  entries = entries_of("lx Ꮎ; lx ᎠᎹ; lx Ᏽ; lx ᎠᎹ; lx Ꭰ")
  expect entries.map(entry => entry.headword().line) == [5, 2, 4, 3, 1]
}

test "every mistake is reported, in the order of the lines" {
  expect problems_of("ge a; lx; gee! b; ge ! c") == [
    (1, `\ge comes before the first headword`),
    (2, "the headword is empty"),
    (3, `\gee isn't declared in the settings`),
    (4, "a ! restricts a field only if it comes right after the tag, with no space"),
  ]
}

test "two fields on one line are refused" {
  joined =
    each(`ge a \ge! b`, `ge a\el b`, `ge a \gee! b`, `ge a \xv`, `ge he\she \el b`, `lx Ꭱ \ge! b`)
  expect problems_of("lx Ꭰ; {joined}")
    == [(2, "this line has a second tag; begin a new line with it")]
}

test "a marked meaning can't be commented out, which would give its example to the one above" {
  expect read("\\lx Ꭰ\n\\ge a\n# \\ge! b\n\\xv 1", sample_setup()) fails Unreadable { .. }
}

test "any other backslash in a field is refused too" {
  expect problems_of(`lx Ꭰ; ge he\she \`)
    == [(2, "a field can't hold a backslash; remove it, or if it begins a tag, begin a new line")]
}

test "a line that's joined to another is refused, whatever its tag has become" (tag: Text) {
  first = each("lx Ꭱ", "ge a", "ge! a", "xv", "ls 1", "cf Ꭰ", "el a")
  joined = "{first}{each("", " ")}\\{tag.replace("\n", "").replace(";", "")} b"
  expect problems_of("lx Ꭰ; ge a; {joined}; ge c") is [(3, _)]
}
