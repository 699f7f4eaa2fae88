import random
import ./samples { entries_of, sample_setup }
import ./setup
import ./word_list

fn review_of(short: Str) -> Review { samples.reviewed(entries_of(short), sample_setup()) }

fn flags(short: Str) -> List<Text> {
  review_of(short).flags.map(flag => "{flag.line}: {flag.message}")
}

test "an example that could belong to several meanings is flagged with their lines" {
  (short, start) = each(
    (
      "lx Ꭰ; ge a; ge b; xv 1; xe 1",
      `4: \xv could belong to the \ge on line 2 or the \ge on line 3;`,
    ),
    (
      "lx Ꭰ; ge a; ge b; ge c; xv 1",
      `5: \xv could belong to any of 3 lines, from the \ge on line 2 to the \ge on line 4;`,
    ),
    ("lx Ꭰ; xv 1; ge a; ge b", `2: \xv could belong to the \ge on line 3 or the \ge on line 4;`),
    (
      "lx Ꭰ; ge a; xv 1; ge b; ph; xv 2",
      `6: \xv could belong to the \ge on line 2 or the \ge on line 4;`,
    ),
  )
  expect flags(short) is [flag] and flag.starts_with(start)
}

test "following a flag's advice clears it" {
  expect flags("lx Ꭰ; ge a; xv 1; ge b") == []
  expect flags("lx Ꭰ; ge a; xv; ge b; xv 1") == []
}

test "a field with one possible parent, or none, is flagged if it's out of place" {
  expect flags("lx Ꭰ; xv 1; ge a")
    == [`2: \xv is out of place; if it belongs to the \ge on line 3, move it below that line`]
  expect flags("lx Ꭰ; ge a; xv 1; ge b; xe 2; xv 2") == [`5: \xe has no \xv to belong to`]
}

test "a reference may lead to a headword or a form, before it or after" {
  expect flags("lx Ꭰ; cf Ꭱ; cf Ꭲ Ꭳ; cf; ge a; lx Ꭱ; fm Ꭲ  Ꭳ!; cf Ꭰ; ge b") == []
}

test "a reference that leads nowhere is flagged and left out, however near it comes" {
  short = "lx ᎠᎹ; ge a; lx Ꭱ; cf DᎹ; ge b"
  expect flags(short) == [`4: \cf refers to “DᎹ”, but no entry has that headword or form`]
  expect review_of(short).left_out == Set.of([4])
}

test "a placeholder in a reference doesn't lead to a different one in a form" {
  expect flags("lx Ꭰ; fm -; ge a; lx Ꭱ; cf ???; ge b")
    == [`5: \cf refers to “???”, but no entry has that headword or form`]
  expect flags("lx ?; ge a question mark; lx Ꭱ; cf ?; ge b") == []
}

test "a restricted reference is checked, but isn't quoted" {
  expect flags("lx Ꭰ; ge! a; cf Ꭱ")
    == [`3: \cf refers to a word, but no entry has that headword or form`]
}

test "a reference to its own entry is flagged and left out, unless another is spelled alike" {
  expect review_of("lx Ꭰ; fm Ꭱ; cf {each("Ꭰ", "Ꭱ")}; ge a").left_out == Set.of([3])
  expect flags("lx Ꭰ; cf Ꭰ; ge a") == [`2: \cf refers to its own entry`]
  expect flags("lx Ꭰ; cf Ꭰ; ge a; lx Ꭰ; ge b") == []
}

test "a headword with a letter that isn't in the order, or with no meaning, is flagged" {
  expect flags("lx Ꭱ; lx DᎹ; ge a")
    == [`1: \lx has no meaning`, `2: \lx has “D” (U+0044), which isn't in the order of the letters`]
}

test "a field that uses a restricted headword or form is flagged and left out" {
  use = each(
    "xv Ꭰ ᏅᏓ.",
    "xv “ꮕꮣ”",
    "xv Ꭰ-ᏅᏓ",
    "nt ᏅᏓ's",
    "cf ᏅᏓ",
    "fm Ꭰ ᏅᏓ",
    "xv Ꮕ\u{ad}Ꮣ",
    "xv Ꭰ\u{200b}ᏅᏓ",
    "xv Ꭰ Ꮕ\u{200b}Ꮣ",
  )
  restricted = each("lx Ꭱ; fm! ᏅᏓ; ge b", "lx! Ꭱ; fm ᏅᏓ; ge b", "ge! b; fm ᏅᏓ", "ls; lx! ᏅᏓ; ge b")
  short = "lx Ꭰ; ge a; {use}; {restricted}"
  expect flags(short) is [flag]
    and flag.ends_with("uses the restricted word on line 5; reword it, or restrict it too")
  expect review_of(short).left_out == Set.of([3])
}

test "a zero-width space in a restricted spelling doesn't let that word through" {
  use = each("ᏅᏓ", "Ꮕ\u{200b}Ꮣ", "Ꮕ Ꮣ")
  expect review_of("lx! Ꮕ\u{200b}Ꮣ; ge b; lx Ꭰ; ge a; xv Ꭰ {use}").left_out == Set.of([5])
}

test "a restricted spelling is found however many parts it has" {
  spelling = each("Ꭱ-Ꭲ", "Ꭱ'Ꭲ", "-Ꭱ", "Ꭱ Ꭲ Ꭳ Ꭴ Ꭵ", "Ꭱ, Ꭲ?")
  expect review_of("lx! {spelling}; ge b; lx Ꭰ; ge a; xv Ꭰ {spelling} Ꭰ").left_out == Set.of([5])
}

test "a restricted phrase is only found whole, and a restricted field may use it" {
  expect flags("lx! Ꭱ Ꭲ; ge b; lx Ꭰ; ge a; xv Ꭲ Ꭱ; xe ᎡᎢ; xv! Ꭱ Ꭲ; cf! Ꭱ Ꭲ") == []
  expect review_of("lx! Ꭱ Ꭲ; ge b; lx Ꭰ; ge a; xv Ꭰ Ꭱ Ꭲ").left_out == Set.of([5])
}

test "a spelling that's also an unrestricted word may be used" {
  expect flags("lx! Ꭱ; ge b; lx Ꭱ; ge c; lx Ꭰ; ge a; xv Ꭰ Ꭱ; cf Ꭱ") == []
}

test "a lesson that isn't a number is flagged" {
  expect flags("lx Ꭰ; ge a; ls two")
    == [`3: \ls should be a lesson's number, or several with commas between them`]
}

test "a meaning that was passed over for a lesson is flagged, unless that's intended" {
  expect flags("lx Ꭰ; ge a; xv; ge b; ls 2") is [flag] and flag.starts_with(`2: \ge has no lesson`)
  expect flags("lx Ꭰ; {each("ge a; ls", "ge! a; xv", "ls 1; ge a; xv")}; ge b; ls 2") == []
}

test "a note that's cut off from a restricted meaning is flagged, until it's moved or marked" {
  expect flags("lx Ꭰ; ge! a; ph; nt 1") is [flag]
    and flag.starts_with(`4: \nt could belong to the \lx on line 1 or the \ge on line 2;`)

  mended = each("nt 1; ge! a; ph", "ge! a; nt 1; ph", "ge! a; ph; nt! 1", "ge! a; ph; el 1")
  expect flags("lx Ꭰ; {mended}") == []
}

test "a lesson may end an entry that has a restricted meaning" {
  expect flags("lx Ꭰ; ge a; xv; ge! b; ph; ls 1") == []
}

// The order also has some punctuation, as for a glottal stop or a long vowel.
fn left_out_with_punctuation(short: Str) -> Set<Int> {
  declared = setup.read(concat([samples.settings, samples.typed("order ? ' Ꭰ:")]))
  samples.reviewed(word_list.read(samples.typed(short), declared), declared).left_out
}

test "a restricted word is found where it isn't sure that a word ends" {
  use = each("Ꭰ\u{200b}Ꮕ\u{200b}Ꮣ", "Ꭰ ᏅᏓ?", "'ᏅᏓ'", "ᏅᏓ: Ꭰ", "ᏅᏓ's")
  expect left_out_with_punctuation("lx! ᏅᏓ; ge b; lx Ꭰ; ge a; xv {use}") == Set.of([5])
}

// What a reader could take for the end of a word, and what a reader can't see.
const word_ends: List<Text> = [" ", "\u{a0}", "\u{200b}", ", ", "—", "-", "’", "?", "'", ":", "?' "]
const unseen: List<Text> = ["", "", "\u{200b}", "\u{ad}", "\u{200e}"]

fn with_unseen(spelling: Str, edit rng: random.Rng) -> Text {
  var out = ""
  for c in spelling.chars { out.add("{c}{unseen[rng.below(unseen.size)]}") }
  out
}

test "a restricted spelling is found wherever a reader could see it as a word" (seed: u64) {
  var rng = random.new(seed)
  spelling = each("ᏅᏓ", "Ꮕ?Ꮣ", "ᏅᏓᎠ:", "ᏅᏓ ᎡᎢ", "Ꮕ-Ꮣ", "Ꮕa\u{301}")
  entered = with_unseen(spelling, edit rng)
  used = with_unseen(spelling, edit rng)
  before = word_ends[rng.below(word_ends.size)]
  after = word_ends[rng.below(word_ends.size)]
  start = "lx! {entered}; ge b; lx Ꭰ; ge a; xv"
  expect left_out_with_punctuation("{start} Ꭰ{before}{used}{after}Ꭰ") == Set.of([5])

  // With another letter at either end, it's a different word.
  expect left_out_with_punctuation("{start} Ꭳ{used}{after}Ꭰ").is_empty()
  if not spelling.ends_with(":") {
    expect left_out_with_punctuation("{start} Ꭰ{before}{spelling}Ꭳ").is_empty()
  }
}

test "punctuation in the order is taken for a letter if that makes an unrestricted word" {
  word = each("ᏅᏓ?", "ᏅᏓ'Ꭱ", "?ᏅᏓ")
  start = "lx! ᏅᏓ; ge b; lx {word}; ge a; xv Ꭰ {word}."
  expect left_out_with_punctuation("{start}; xv ᏅᏓ; xv Ꭰ-{word}") == Set.of([6, 7])
}

test "an unrestricted compound doesn't let a restricted word through" {
  expect review_of("lx! ᏅᏓ; ge b; lx Ꭰ; fm {each("Ꭰ-ᏅᏓ", "ᏅᏓ's")}; ge a").left_out == Set.of([4])
}

test "a restricted placeholder isn't a word" {
  expect left_out_with_punctuation("lx Ꭰ; fm! {each("?", "-")}; ge a; xv Ꭰ?Ꭱ - Ꭰ?").is_empty()
}

test "an unrestricted stem doesn't lift the restriction from a word with the same letters" {
  expect review_of("lx! ᏅᏓ; ge b; lx -ᏅᏓ-; ge c; lx Ꭰ; cf ᏅᏓ; ge a; xv Ꭰ ᏅᏓ").left_out
    == Set.of([6, 8])
}

const lookalikes: List<Text> = ["Ꭱ Ꭲ", "Ꭱ-Ꭲ", "Ꭱ'Ꭲ", "-Ꭱ Ꭲ", "Ꭱ Ꭲ-", "-Ꭱ-Ꭲ-", "ᎡᎢ", "-ᎡᎢ", "ᎡᎢ-"]

test "of two spellings that are nearly alike, only the unrestricted one may be used" {
  restricted = lookalikes[each(0..lookalikes.size)]
  public = lookalikes[each(0..lookalikes.size)]
  short = "lx! {restricted}; ge b; lx {public}; ge a; xv Ꭰ {public}.; xv Ꭰ {restricted}."
  expect review_of(short).left_out == if restricted == public { Set() } else { Set.of([6]) }
}

test "an entry whose meanings were never filled in is flagged, once" {
  template = "lx ᏅᏓ; ls 1; ge"
  blank_example = "lx ᎠᎹ; ge; xv; ls 1"
  filled_in = "lx ᎩᏟ; ls 1; ge; xv ᎩᏟ.; lx ᎠᎹᏯ; ls 1; ge! hidden; ge"
  expect flags("{template}; {blank_example}; {filled_in}")
    == [`1: \lx has no meaning`, `4: \lx has no meaning`]
  expect flags("lx Ꭰ; ls 1; nt a; ge; ge; ph b") == [`1: \lx has no meaning`]
}

// Few of the model's drafts have so many empty lines.
test "an entry has no meaning just when nothing is written in or beneath its meanings" {
  lines: List<Text> = ["ge", "ge a", "ge! a", "xv", "xv a", "xv! a", "xe a", "ls 1", "ph a", "nt a"]
  start = "{each("lx", "lx!")} Ꭰ; {lines[each(0..lines.size)]}; {lines[each(0..lines.size)]}"
  declared = sample_setup()
  for last in lines {
    words = "{start}; {last}"
    entries = word_list.read(samples.typed(words), declared)
    found = samples.reviewed(entries, declared).flags
    expect found.count(flag => flag == Problem { line: 1, message: `\lx has no meaning` })
      == if is_anything_written(entries[0]) { 0 } else { 1 }
  }
}

// Reads the outline, where a meaning has the lines that are indented below it.
fn is_anything_written(entry: Entry) -> Bool {
  var is_in_meaning = false
  for step in entry.walk() {
    field = entry.fields[step.at]
    if step.depth == 1 {
      is_in_meaning = field.tag.name == "ge" and field.place == :under(0)
    }

    if is_in_meaning and field.text == "a" { return true }
  }

  false
}

test "the flag on an unclear lesson asks for a number, and any other for an empty line" {
  advice = "move it below the right one, or if it's there already"
  expect flags("lx ᏅᏓ; ls 1; ge sun; ge moon; ls 2; lx ᎠᎹ; ls 1; ge water; ge salt; xv ᎠᎹ") == [
    `5: \ls could belong to the \ge on line 3 or the \ge on line 4; `
      + "{advice}, give the one before its own \\ls, with its lesson's number",
    `10: \xv could belong to the \ge on line 8 or the \ge on line 9; `
      + "{advice}, put an empty \\xv below the one before",
  ]
}
