// Finds what the writers should look at in a word list that could be read.
import ./alphabet { Alphabet }
import ./entries { Entry, Field }
import ./lessons
import ./problems { Problem }
import ./restriction { Standing }
import ./secrets { Secrets }

pub data Review {
  flags: List<Problem> = [],
  left_out: Set<Int> = Set(),  // Lines that stay out of the glossaries until they're corrected.
}

pub fn review(entries: [Entry], alphabet: Alphabet) -> Review {
  // Every field whose place is unclear is flagged.
  claim every entry in entries {
    every field in entry.fields {
      if field.place is :unclear(_, _) { result.flags.any(flag => flag.line == field.line) }
    }
  }

  entered = entered_spellings(entries, alphabet)
  secrets = Secrets(entries, alphabet)
  var found = Review {}
  for entry in entries {
    standings = restriction.standings(entry)
    found.check_entry(entry, alphabet)
    found.check_lessons(entry, standings)
    for at, field in entry.fields {
      if field.place is :unclear(_, _) { found.flag(field, unclear_message(entry, at)) }

      if standings[at] != :restricted and secrets.used_in(field.text, alphabet) is some(line) {
        found.leave_out(
          field,
          "uses the restricted word on line {line}; reword it, or restrict it too",
        )
      } else if field.tag.role == :reference and not field.text.is_empty() {
        targets = entered.get(alphabet.phrase_key(field.text))
        found.check_reference(field, standings[at], entry, targets)
      }
    }
  }

  found.flags = problems.in_line_order(found.flags)
  found
}

fn Review.flag(edit self, field: Field, message: Str) {
  @flags.push(Problem { line: field.line, message: "\\{field.tag.name} {message}" })
}

fn Review.leave_out(edit self, field: Field, message: Str) {
  @flag(field, message)
  @left_out.add(field.line)
}

fn Review.check_entry(edit self, entry: Entry, alphabet: Alphabet) {
  headword = entry.headword()
  if not entry.fields.any(field => field.tag.role == :meaning) { @flag(headword, "has no meaning") }

  // The code shows up a Latin letter that was typed for one that looks like it, such as D for Ꭰ.
  if alphabet.first_unknown(headword.text) is some(c) {
    @flag(
      headword,
      "has “{c}” (U+{Int(c).hex(4).upper_ascii()}), which isn't in the order of the letters",
    )
  }
}

// A word may be waiting for a lesson. But if only some of an entry's meanings have one, it was
// probably meant for them all.
fn Review.check_lessons(edit self, entry: Entry, standings: [Standing]) {
  taught_in = lessons.of_fields(entry)
  has_lesson = taught_in.any(named => named is not none)
  for at, field in entry.fields {
    if field.tag.role == :lesson and lessons.parse(field.text) is none {
      @flag(field, "should be a lesson's number, or several with commas between them")
    }

    if field.tag.role == :meaning
        and standings[at] == :public
        and has_lesson
        and taught_in[at] is none {
      @flag(
        field,
        "has no lesson, though another meaning has; an empty lesson line says that's intended",
      )
    }
  }
}

// Maps each headword and form to the entries that have it, by the lines of their headwords.
fn entered_spellings(entries: [Entry], alphabet: Alphabet) -> Map<Text, Set<Int>> {
  var entered = Map<Text, Set<Int>>()
  for entry in entries {
    for field in entry.fields {
      if field.is_spelling() {
        entered.get_or_insert(alphabet.phrase_key(field.text), Set()).add(entry.headword().line)
      }
    }
  }

  entered
}

fn Review.check_reference(
  edit self,
  field: Field,
  standing: Standing,
  entry: Entry,
  targets: read Set<Int>?,
) {
  // Flags are often printed along with a glossary, so they don't quote restricted text.
  word = if standing == :restricted { "a word" } else { "“{field.text}”" }
  lines = targets
    else return @leave_out(field, "refers to {word}, but no entry has that headword or form")
  if lines.size == 1 and lines.has(entry.headword().line) {
    @leave_out(field, "refers to its own entry")
  }
}

fn unclear_message(entry: Entry, at: Size) -> Text {
  field = entry.fields[at]
  var candidates: List<Size> = if field.place is :unclear(_, earlier) { earlier } else { [] }
  if not entry.fields[..at].any(other => field.tag.parents.has(other.tag.name)) {
    for later in at + 1..entry.fields.size {
      if field.tag.parents.has(entry.fields[later].tag.name) { candidates.push(later) }
    }
  }

  choices = match candidates {
    [] => return "has no {field.tag.parents.map(name => "\\{name}").join(" or ")} to belong to"
    [only] =>
      return "is out of place; if it belongs to {mention(entry, only)}, move it below that line"
    [first, second] => "{mention(entry, first)} or {mention(entry, second)}"
    else => "any of {candidates.size} lines, from {mention(entry, candidates[0])}"
      + " to {mention(entry, candidates[candidates.size - 1])}"
  }

  "could belong to {choices}; move it below the right one, or if it's there already"
    + ", put an empty \\{field.tag.name} below the one before"
}

fn mention(entry: Entry, at: Size) -> Text {
  "the \\{entry.fields[at].tag.name} on line {entry.fields[at].line}"
}
