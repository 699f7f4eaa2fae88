fn lines_of(file: [u8]) -> List<Line> {
  var found = List<Problem>()
  lines = read(file, has_comments: false, edit found)
  expect found == []
  lines
}

fn problems_of(file: [u8]) -> List<Problem> {
  var found = List<Problem>()
  _ = read(file, has_comments: false, edit found)
  found
}

test "a line has a tag, perhaps a mark, and its text" {
  expect lines_of("\u{feff}\\lx ᎠᎹ\r\n\r\n  \\ge!\tcold  water! \n\\xv") == [
    Line { number: 1, tag: "lx", is_marked: false, text: "ᎠᎹ" },
    Line { number: 3, tag: "ge", is_marked: true, text: "cold  water!" },
    Line { number: 4, tag: "xv", is_marked: false, text: "" },
  ]
}

test "a mark needs no space after it" {
  expect lines_of(`\ge!salt`) == [Line { number: 1, tag: "ge", is_marked: true, text: "salt" }]
}

test "a line with no tag is refused" {
  line = each("ge! salt", `!\ge salt`, `\!ge salt`, `\ ge salt`, `# \ge! salt`)
  expect problems_of(line) == [Problem { line: 1, message: Mistake.no_tag.message }]
}

test "a mark that's apart from its tag is refused" {
  line = each(`\ge ! salt`, `\ge !salt`, "\\ge \u{200b}! salt", "\\ge \u{200e} ! salt")
  expect problems_of(line) == [Problem { line: 1, message: Mistake.loose_mark.message }]
}

test "a line break that could hide a field is refused" {
  line_break = each("\r", "\u{b}", "\u{85}", "\u{2028}")
  expect problems_of("\\ge water{line_break}\\ge! salt")
    == [Problem { line: 1, message: Mistake.control_character.message }]
}

test "each line that isn't UTF-8 is named" {
  expect problems_of(concat(["\\lx a\n\\ge ", [0xff], "\n\\ge b"]))
    == [Problem { line: 2, message: Mistake.not_utf8.message }]
}

test "comments are skipped where they're allowed" {
  var found = List<Problem>()
  expect read("# a comment", has_comments: true, edit found) == [] and found == []
}

test "any bytes give a line or a problem, and never both" (file: List<u8>) {
  var found = List<Problem>()
  lines = read(file, has_comments: false, edit found)
  expect lines.all(line => not found.any(problem => problem.line == line.number))
}
