// Tries the whole path, from a flat word list to the printed glossaries, on generated word lists.
import ./alphabet
import ./drafts { Draft, Plan, Typed }
import ./model { Model, Printed }
import ./plain_text
import ./samples { dictionary_of }
import ./web_page

// The cases are in the sample's order, which isn't Unicode's. Some are the start of others.
table Word | text: Str {
  a        | "Ꭰ"
  ama      | "ᎠᎹ"
  mv       | "Ᏽ"
  mvna     | "ᏵᎾ"
  na       | "Ꮎ"
}

type SomeLesson = Int where 1 <= it <= 3
type Mark = Int where 0 <= it <= 4  // Only one value in five restricts a field.

fn is_restricted(mark: Mark) -> Bool { mark == 3 }

// What the writers have in mind. The model works from this, and the program from its flat lines.
data Example { mark: Mark, words: (Word, Word), translation_mark: Mark }
data Meaning { mark: Mark, lesson: SomeLesson, examples: [Example?; 2] }
data Record { mark: Mark, headword: Word, form: (Word, Mark)?, meanings: [Meaning?; 3] }

fn line(tag: Str, mark: Mark, text: Str) -> Text {
  "\\{tag}{if is_restricted(mark) { "!" } else { "" }} {text}\n"
}

fn Example.text(self) -> Text { "{@words.0.text}, {@words.1.text}." }

fn flatten(records: [Record]) -> Text {
  var out = ""
  for id, record in records {
    out.add(line("lx", record.mark, record.headword.text))
    if record.form is some((word, mark)) { out.add(line("fm", mark, word.text)) }
    for m, slot in record.meanings {
      meaning = slot else continue
      out.add(line("ge", meaning.mark, "meaning {id}.{m}"))
      for e, example_slot in meaning.examples {
        example = example_slot else continue
        out.add(line("xv", example.mark, example.text()))
        out.add(line("xe", example.translation_mark, "translation {id}.{m}.{e}"))
      }

      out.add(line("ls", 0, "{meaning.lesson}"))
    }
  }

  out
}

fn Record.shows(self, word: Word) -> Bool {
  not is_restricted(@mark)
    and (@headword == word
      or (@form is some((form, mark)) and form == word and not is_restricted(mark)))
}

fn Record.teaches(self, lesson: Int) -> Bool {
  not is_restricted(@mark)
    and @meanings.any(slot => slot is some(meaning) and meaning.is_shown_in(lesson))
}

fn Meaning.is_shown_in(self, lesson: Int) -> Bool { @lesson == lesson and not is_restricted(@mark) }

fn is_secret(records: [Record], word: Word) -> Bool {
  records.any(record => record.headword == word or record.form?.0 == word)
    and not records.any(record => record.shows(word))
}

fn model_article(records: [Record], id: Size, lesson: Int, edit used: Set<Word>) -> Text {
  record = records[id]
  var out = "\n{record.headword.text}\n"
  if record.form is some((word, mark)) and not is_restricted(mark) {
    out.add("  Form: {word.text}\n")
  }

  for m, slot in record.meanings {
    meaning = slot else continue
    if not meaning.is_shown_in(lesson) { continue }

    out.add("  • meaning {id}.{m}\n")
    for e, example_slot in meaning.examples {
      example = example_slot else continue
      words = [example.words.0, example.words.1]
      if is_restricted(example.mark) or words.any(word => is_secret(records, word)) { continue }

      used.extend(words)
      out.add("    {example.text()}\n")
      if not is_restricted(example.translation_mark) { out.add("      translation {id}.{m}.{e}\n") }
    }
  }

  out
}

fn model_gloss(records: [Record], word: Word) -> Text {
  var out = ""
  for id, record in records {
    for m, slot in record.meanings {
      if record.shows(word) and slot is some(meaning) and not is_restricted(meaning.mark) {
        out.add("{if out.is_empty() { ":" } else { ";" }} meaning {id}.{m}")
      }
    }
  }

  out
}

fn model_untaught(records: [Record], word: Word, lesson: Int) -> Text {
  gloss = model_gloss(records, word)
  for first in 1..=3 {
    if records.any(record => record.shows(word) and record.teaches(first)) {
      return if first <= lesson { "" } else { "{word.text} (taught in lesson {first}){gloss}\n" }
    }
  }

  is_entered = records.any(record => record.shows(word))
  "{word.text} (not in {if is_entered { "any lesson" } else { "the word list" }}){gloss}\n"
}

fn model_glossaries(records: [Record]) -> List<Text> {
  var glossaries = List<Text>()
  for lesson in 1..=3 {
    var articles = "", used = Set<Word>()
    for headword in Word.all {
      for id, record in records {
        if record.headword == headword and record.teaches(lesson) {
          articles.add(model_article(records, id, lesson, edit used))
        }
      }
    }

    untaught = Word.all
      .filter(word => used.has(word))
      .map(word => model_untaught(records, word, lesson))
      .join("")
    ending = if untaught.is_empty() { "" } else { "\nNot taught yet\n--------------\n{untaught}" }
    if not articles.is_empty() {
      glossaries.push("Lesson {lesson}\n========\n{articles}{ending}")
    }
  }

  glossaries
}

fn handouts_of(words: Str) -> List<Handout> { in_full(dictionary_of(samples.settings, words)) }

test "the glossaries are those of the records that the writers had in mind" (slots: [Record?; 5]) {
  records = slots.filter_map(slot => slot)
  expect handouts_of(flatten(records)).map(plain_text.glossary_text) == model_glossaries(records)
}

// Returns all that was printed and flagged.
fn check_against_model(draft: Draft) -> Text {
  dictionary = dictionary_of(draft.settings(), draft.word_list())
  found = dictionary.word_list_flags
  printed = in_full(dictionary).map(handout => Printed {
    glossary: plain_text.glossary_text(handout),
    untaught: plain_text.untaught_text(handout),
  })

  expected = Model(draft)
  flags = expected.flags()
  lines = found.map(flag => flag.line)
  if printed != expected.printed() or lines != flags.map(flag => flag.0) {
    Log.line("the draft was {(draft.settings() + draft.word_list()).replace("\n", "; ")}")
  }

  expect printed == expected.printed()
  expect lines == flags.map(flag => flag.0)
  for at, flag in found { expect flag.message.contains(flags[at].1) }

  printed.map(each => each.glossary).join("") + found.map(flag => flag.message).join("\n")
}

test "in any hierarchy, a draft's glossaries and flags are the model's" (seed: u64) {
  for offset in 0..10 { _ = check_against_model(Draft(seed +% u64(offset))) }
}

test "the drafts reach every kind of row and of flag" {
  seen = List.filled_by(300, seed => check_against_model(Draft(u64(seed)))).join("\n")
  wanted: List<Text> = [
    "Use: ",
    "Sense: ",
    "Form: ",
    "See also: ",
    "Note: ",
    "As in ",
    "•\n",
    "Lesson 0\n",
    "Lesson 10\n",
    "(taught in lesson",
    "(not in any lesson)",
    "(not in any lesson)\n",
    "(not in any lesson): ",
    "0): ",
    ">; ",
    "(not in the word list)",
    "could belong to the",
    "could belong to any",
    "is out of place",
    "to belong to",
    "uses the restricted word",
    "but no entry has",
    "refers to its own entry",
    "has no meaning",
    "has no lesson",
    "should be a lesson's number",
  ]
  expect wanted.filter(text => not seen.contains(text)) == []
}

// The draft's glossaries and the lines of its flags, with another character typed for its Ꮉ.
fn respelled(draft: Draft, letter: Str) -> (Text, List<Int>) {
  words = draft.word_list().replace("Ꮉ", letter).replace("ꮉ", letter)
  dictionary = dictionary_of(draft.settings(), words)
  printed = in_full(dictionary).map(plain_text.glossary_text).join("")
  (printed.replace(letter, "Ꮉ"), dictionary.word_list_flags.map(flag => flag.line))
}

// Restricted words have a rule of their own, which secrets.tests tries.
test "with nothing restricted, a tone mark does just what a letter would" (seed: u64) {
  mark = each("˥", "´", "`")
  drawn = Draft(seed)
  lines = drawn.lines.map(line => Typed { ..line, is_marked: false })
  draft = Draft { ..drawn, restricted: Set(), lines }
  expect respelled(draft, mark) == respelled(draft, "ʔ")
}

// Returns the edition as it's printed, and its flags.
fn check_edition_against_model(seed: u64) -> Text {
  (draft, plan) = (Draft(seed), Plan(seed))
  dictionary = dictionary_of(draft.settings() + plan.settings, draft.word_list())
  printed = for_edition(dictionary, dictionary.editions[0]).map(plain_text.glossary_text)

  expected = Model(draft)
  edition_line = draft.settings().lines().size + 1
  expect printed == expected.printed_edition(plan)
  expect dictionary.settings_flags.map(flag => flag.line)
    == expected.flagged_labels() + expected.flagged_wording(plan).map(at => edition_line + at)

  // The drafts' own text has no Latin letters, so any would be the program's or a \tag line's.
  expect not printed.join("").bytes.any(byte => byte.is_letter())

  printed.join("") + dictionary.settings_flags.map(flag => flag.message).join("\n")
}

test "in any hierarchy, an edition's glossaries and flags are the model's" (seed: u64) {
  for offset in 0..10 { _ = check_edition_against_model(seed +% u64(offset)) }
}

test "the drafts reach every kind of row and of flag in an edition" {
  seen = List.filled_by(300, seed => check_edition_against_model(u64(seed))).join("\n")
  wanted: List<Text> = [
    "•\n",
    "—\n",
    ">: ",
    "> 10\n=",
    "\n10\n==\n",
    ">\n---",
    `\tag uses`,
    `\title uses`,
    `\label uses`,
    `\heading uses`,
  ]
  expect wanted.filter(text => not seen.contains(text)) == []
}

type AnyTag = lx | ge | xv | xe | fm | ph | nt | el

test "in any jumble of lines, marked text and what follows a marked meaning stay out" (
  jumble: List<(AnyTag, Mark)>,
) {
  var words = "\\lx Ꭰ\n\\ls 1\n", hidden = List<Text>()
  var is_in_marked_entry = false, is_after_marked_meaning = false
  for id, (tag, mark) in jumble {
    words.add(line(tag.name, mark, "w{id}w"))
    if tag == :lx {
      words.add("\\ls 1\n")
      is_in_marked_entry = is_restricted(mark)
    }

    if tag is :lx | :ge { is_after_marked_meaning = is_restricted(mark) }
    if is_restricted(mark)
        or tag == :el
        or is_in_marked_entry
        or (is_after_marked_meaning and tag is not :ph) {
      hidden.push("w{id}w")
    }
  }

  for handout in handouts_of(words) {
    printed =
      plain_text.glossary_text(handout) + plain_text.untaught_text(handout) + web_page.text(handout)
    expect hidden.filter(text => printed.contains(text)) == []
  }
}

test "any text is printed just as it was typed" (text: Text) {
  typed = "Ꭰ{text}Ꮉ"
  handouts = handouts_of("\\lx {typed}\n\\ge {typed}\n\\xv {typed}\n\\ls 1") catch _ {
    // Only these could make it something other than one field.
    expect typed.chars.any(c => c == '\\' or c.is_unsafe_to_print())
    return
  }

  if typed.has('\n') { return }
  expect handouts.map(plain_text.glossary_text)
    == ["Lesson 1\n========\n\n{typed}\n  • {typed}\n    {typed}\n"]
}

// All that the writers are told and the class is shown, or none if the word list is refused.
fn outcome(words: Str) -> Text? {
  dictionary = dictionary_of(samples.settings, words) catch _ { return none }
  in_full(dictionary).map(plain_text.glossary_text).join("")
    + dictionary.word_list_flags.map(flag => "{flag.line}: {flag.message}\n").join("")
}

test "an invisible character isn't a word, or a headword, and doesn't hide a second tag" {
  short =
    each("lx ᎠᎹ ~; ls 1; ge a; xv ᎠᎹ; lx Ꭰ; ls 1; cf ᎠᎹ; ge b", "lx ~; ge a", `lx Ꭰ; ge a \el~ b`)
  words = samples.typed(short)
  expect outcome(words.replace("~", "\u{200e}"))?.replace(" \u{200e}", "")
    == outcome(words.replace("~", ""))
}

// Words, punctuation and tags that are typed together in any order, often with no space.
table Scrap | text: Str {
  a         | "Ꭰ"
  ma        | "Ꮉ"
  space     | " "
  stop      | "."
  hyphen    | "-"
  quote     | "'"
  mark      | "!"
  backslash | `\`
  tag       | "el"
}

test "invisible characters in a field's text change nothing that can be seen" (
  scraps: [Scrap?; 5],
) {
  invisible = each("\u{200e}", "\u{ad}", "\u{fe0f}")
  text = scraps.map(scrap => "{invisible}{scrap?.text else ""}").join("")
  words = samples.typed(
    each(
      "lx {text}; ls 1; ge a; xv Ꭰ Ꮉ; lx Ꭱ; ls 1; cf Ꭰ; ge b",
      "lx Ꭰ; ls 1; ge {text}",
      "lx Ꭰ; ls 1; ge a; xv {text}",
      "lx Ꭰ; ge a; lx Ꭱ; ls 1; cf {text}; ge b",
    )
  )
  expect outcome(words).map(seen) == outcome(words.replace(invisible, "")).map(seen)
}

// The spaces beside an invisible character are kept with a field's text, so they're not compared.
fn seen(text: Str) -> Text { alphabet.visible(text).replace(" ", "") }

// The line that a flag says to type below the one before, which is in these lessons.
fn advised_line(message: Str, lessons: Str) -> Text? {
  advice = try message.cut_text("if it's there already, ").1
  if advice.strip_prefix(`put an empty \`) is some(rest) {
    return try rest.strip_suffix(" below the one before")
  }

  rest = try advice.strip_prefix(`give the one before its own \`)
  "{try rest.strip_suffix(", with its lesson's number")} {lessons}"
}

test "following a flag's advice clears it, and leaves each earlier meaning in its lessons" {
  more_tags = samples.typed("tag un lesson under ge; tag sg meaning under ge")
  settings = concat([samples.settings, more_tags])
  earlier = ["a", "b", "c"].first_items(each(1..=3)).map(text => "{text}")
  last = each("ls 2", "ls! 2", "ls", "un 2", "xv Ꭰ", "fm Ꭱ", "cf", "nt n", "el n", "sg s")

  // Each round settles one more of the meanings in a row, from the last to the first.
  var lines = ["lx Ꭰ", "ls 1, 4"] + earlier.map(text => "ge {text}") + ["ge z", last]
  for at in reverse 0..earlier.size {
    [flag] = dictionary_of(settings, samples.typed(lines.join("; "))).word_list_flags
      else panic("one line is unclear")
    lines.insert(at + 3, advised_line(flag.message, "1, 4") else panic("the flag gives advice"))
  }

  dictionary = dictionary_of(settings, samples.typed(lines.join("; ")))
  expect dictionary.word_list_flags == []

  handouts = in_full(dictionary)
  for text in earlier {
    showing = handouts.filter(handout => plain_text.glossary_text(handout).contains("• {text}\n"))
    expect showing.map(handout => handout.glossary.lesson) == [1, 4]
  }
}
