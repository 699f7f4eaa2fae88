import ./problems { Problem, Unreadable }
import ./samples { typed }
import ./setup

// Four lines, so the first that's added to them is line 5.
const minimal = "tag lx headword; tag ge meaning under lx; tag ls lesson under lx ge; order Ꭰ Ꭱ"

fn editions_of(short: Str) -> List<Edition> { setup.read(typed("{minimal}; {short}")).editions }

fn problems_of(short: Str) -> List<Problem> {
  _ = editions_of(short) catch Unreadable(e) { return e.problems }
  []
}

test "each edition has its own tags and wording" {
  short = `edition a1 ge \lx ge; edition 2; title a1 Ꭰ; label a1 \ge Ꭱ; label a1 lx Ꭲ; title 2 Ꭳ`
  expect editions_of("{short}; heading a1 Ꭴ") == [
    Edition {
      name: "a1",
      tags: Set.of(["ge", "lx"]),
      wordings: Map.of_pairs([
        (Slot.title, Wording { line: 7, line_tag: "title", text: "Ꭰ" }),
        (Slot.label("ge"), Wording { line: 8, line_tag: "label", text: "Ꭱ" }),
        (Slot.label("lx"), Wording { line: 9, line_tag: "label", text: "Ꭲ" }),
        (Slot.heading, Wording { line: 11, line_tag: "heading", text: "Ꭴ" }),
      ]),
    },
    Edition {
      name: "2",
      tags: Set(),
      wordings: Map.of_pairs([(Slot.title, Wording { line: 10, line_tag: "title", text: "Ꭳ" })]),
    },
  ]
}

test "wording is kept as it was typed, whatever spaces come before it" {
  gap = each(" ", "\t ", "\u{a0}")
  text = each("Ꭰ  Ꭱ", "a\u{301}: b", "# ge", "!", `a\b`)
  (line_tag, names) = each(("title", "a"), ("heading", "a"), ("label", "a{gap}ge"))
  expect editions_of("edition{gap}a{gap}ge; {line_tag}{gap}{names}{gap}{text} ")[0].wordings
      .values()
    == [Wording { line: 6, line_tag, text }]
}

test "each mistake in declaring an edition is explained" {
  (line, explanation) = each(
    ("edition", "expected a name of a–z and 0–9"),
    ("edition Pupils", "expected a name of a–z and 0–9"),
    ("edition grade-2 ge", "expected a name of a–z and 0–9"),
    ("edition ../c", "expected a name of a–z and 0–9"),
    ("edition Ꭰ", "expected a name of a–z and 0–9"),
    ("edition a", "“a” is already declared"),
    ("edition c ge xv", `\xv has to be declared above`),
    ("edition c ge!", `\ge! has to be declared above`),
    ("edition! c", "write “restricted” before its role"),
    ("title", "expected an edition's name"),
    ("title c Ꭰ", "“c” has to be declared above"),
    ("heading c Ꭰ", "“c” has to be declared above"),
    ("label c ge Ꭰ", "“c” has to be declared above"),
    ("label b", "expected a tag"),
    ("label b xv Ꭰ", `\xv has to be declared above`),
    ("title b", "expected your wording"),
    ("heading b \u{200e} \u{ad}", "expected your wording"),
    ("label b ge", "expected your wording"),
    ("title a Ꭰ", `this \title is already given on line 6`),
    ("heading a Ꭱ", `this \heading is already given on line 7`),
    (`label a \ge Ꭱ`, `this \label is already given on line 8`),
    ("titel a Ꭰ", `\edition, \title, \label or \heading`),
  )
  before = "edition a; title a Ꭰ; heading a Ꭰ; label a ge Ꭰ; edition b"
  expect problems_of("{before}; {line}; tag xv example under ge") is [problem]
    and problem.line == 10
    and problem.message.contains(explanation)
}

test "wording can't come before its edition" {
  expect problems_of("title a Ꭰ; edition a").map(problem => problem.line) == [5]
}
