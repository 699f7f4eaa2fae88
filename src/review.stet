// Finds what the writers should look at in a word list that could be read.
part proofs/review

import ./alphabet { Alphabet }
import ./entries { Entry, Field }
import ./lessons
import ./problems { Problem }
import ./references { Index, leads_nowhere }
import ./restriction { Standing, is_cleared, is_within }
import ./secrets { Secrets }

pub type Review {
  pub readonly flags: List<Problem> = [],
  // Lines that stay out of the glossaries until they're corrected.
  pub readonly left_out: Set<Int> = Set(),
}
  // Nothing is left out without a word to the writers.
  claim every line in @left_out { is_flagged(@flags, line) }

spec fn is_flagged(flags: [Problem], line: Int) -> Bool {
  any flag in flags { flag.line == line }
}

spec fn gives_away(secrets: Secrets, field: Field) -> Bool {
  opaque

  secrets.used_in(field.text) is not none
}

// Each field is flagged if its place is unclear. It's left out, and so flagged too, if it's a
// cross-reference that leads nowhere, or if it could be shown and a restricted word is found in it.
spec fn is_reviewed(
  found: Review,
  entries: [Entry],
  alphabet: Alphabet,
  secrets: Secrets,
  entry: Entry,
) -> Bool {
  every field in entry.fields {
    if field.place is :unclear(_, _) { is_flagged(found.flags, field.line) }
  }
    and every at, field in entry.fields {
      if leads_nowhere(entries, alphabet, entry, field)
          or (is_cleared(entry.fields, at) and gives_away(secrets, field)) {
        found.left_out.has(field.line)
      }
    }
}

spec fn has_fault(entries: [Entry], alphabet: Alphabet, secrets: Secrets, line: Int) -> Bool {
  any entry in entries {
    any field in entry.fields {
      field.line == line
        and (leads_nowhere(entries, alphabet, entry, field) or gives_away(secrets, field))
    }
  }
}

// One of the entry's meanings has text, on its own line or on one beneath it that isn't a lesson.
spec fn has_written_meaning(entry: Entry) -> Bool {
  any at, field in entry.fields {
    not field.text.is_empty() and field.tag.role != :lesson and is_in_meaning(entry.fields, at)
  }
}

spec fn is_in_meaning(fields: [Field], at: Int) -> Bool {
  any above, field in fields { field.tag.role == :meaning and is_within(fields, at, above) }
}

pub fn review(entries: [Entry], secrets: Secrets, alphabet: Alphabet) -> Review {
  proved require identical(secrets, Secrets(entries, alphabet))
  claim every entry in entries { is_reviewed(result, entries, alphabet, secrets, entry) }

  // No word drops out of its lessons unnoticed because its meanings were never filled in.
  claim every entry in entries {
    has_written_meaning(entry) or is_flagged(result.flags, entry.fields[0].line)
  }

  // No line is left out for any other reason.
  claim every line in result.left_out { has_fault(entries, alphabet, secrets, line) }

  index = Index(entries, alphabet)
  var found = Review {}
  for done, entry in entries {
    invariant every earlier in entries[..done] {
      is_reviewed(found, entries, alphabet, secrets, earlier)
    }

    standings = restriction.standings(entry)
    found.check_entry(entry, alphabet)
    found.check_lessons(entry, standings)
    found.check_fields(entry, standings, secrets, index)
  }

  flags = problems.in_line_order(found.flags)
  Review { flags, left_out: take found.left_out }
}

fn Review.flag(edit self, field: Field, message: Str) {
  claim only_adds_flags(old self, self) and is_flagged(@flags, field.line)

  @flags.push(Problem { line: field.line, message: "\\{field.tag.name} {message}" })
}

fn Review.leave_out(edit self, field: Field, message: Str) {
  @flag(field, message)
  @left_out.add(field.line)
}

fn Review.check_fields(
  edit self,
  entry: Entry,
  standings: [Standing],
  secrets: Secrets,
  index: Index,
) {
  require standings.size == entry.fields.size
  claim (old @flags).is_prefix_of(@flags) and every line in old @left_out { @left_out.has(line) }
  claim every field in entry.fields {
    if field.place is :unclear(_, _) { is_flagged(@flags, field.line) }
  }

  claim every at, field in entry.fields {
    if leads_nowhere(index.entries, index.alphabet, entry, field)
        or (standings[at] != :restricted and gives_away(secrets, field)) {
      @left_out.has(field.line)
    }
  }

  claim every line in @left_out {
    (old @left_out).has(line) or any field in entry.fields {
      field.line == line
        and (leads_nowhere(index.entries, index.alphabet, entry, field)
          or gives_away(secrets, field))
    }
  }

  for at, field in entry.fields {
    if field.place is :unclear(_, _) { @flag(field, unclear_message(entry, at)) }

    // A line is only flagged for the first reason to leave it out.
    objection = restricted_word_objection(secrets, field, standings[at])
      else index.objection(entry, field, standings[at])
    if objection is some(message) { @leave_out(field, message) }
  }
}

// Says what's wrong, if the field uses a restricted word and isn't restricted itself.
fn restricted_word_objection(secrets: Secrets, field: Field, standing: Standing) -> Text? {
  claim (result is not none) == (standing != :restricted and gives_away(secrets, field))

  if standing == :restricted { return none }

  line = try secrets.used_in(field.text)
  "uses the restricted word on line {line}; reword it, or restrict it too"
}

fn Review.check_entry(edit self, entry: Entry, alphabet: Alphabet) {
  claim only_adds_flags(old self, self)
  claim has_written_meaning(entry) or is_flagged(@flags, entry.fields[0].line)

  headword = entry.headword()
  if not has_meaning(entry) { @flag(headword, "has no meaning") }

  // The code shows up a Latin letter that was typed for one that looks like it, such as D for Ꭰ.
  if alphabet.first_unknown(headword.text) is some(c) {
    @flag(
      headword,
      "has “{c}” (U+{Int(c).hex(4).upper_ascii()}), which isn't in the order of the letters",
    )
  }
}

// An empty meaning doesn't count, since it may be from a template that nobody filled in.
fn has_meaning(entry: Entry) -> Bool {
  claim result == has_written_meaning(entry)

  var in_meaning = List<Bool>()
  for at, field in entry.fields {
    invariant in_meaning.size == at
    invariant every i, is_in in in_meaning { is_in == is_in_meaning(entry.fields, i) }

    in_meaning.push(
      field.tag.role == :meaning or (field.place is :under(parent) and in_meaning[parent])
    )
    if in_meaning[at] and field.tag.role != :lesson and not field.text.is_empty() { return true }
  }

  false
}

// A word may be waiting for a lesson. But if only some of an entry's meanings have one, it was
// probably meant for them all.
fn Review.check_lessons(edit self, entry: Entry, standings: [Standing]) {
  claim only_adds_flags(old self, self)

  taught_in = lessons.of_fields(entry)
  has_lesson = taught_in.any(named => named is not none)
  for at, field in entry.fields {
    if field.tag.role == :lesson and lessons.parse(field.text) is none {
      @flag(field, "should be a lesson's number, or several with commas between them")
    }

    if field.tag.role == :meaning
        and standings[at] == :public
        and has_lesson
        and taught_in[at] is none {
      @flag(
        field,
        "has no lesson, though another meaning has; an empty lesson line says that's intended",
      )
    }
  }
}

fn unclear_message(entry: Entry, at: Size) -> Text {
  field = entry.fields[at]
  var candidates: List<Size> = if field.place is :unclear(_, earlier) { earlier } else { [] }
  if not entry.fields[..at].any(other => field.tag.parents.has(other.tag.name)) {
    for later in at + 1..entry.fields.size {
      if field.tag.parents.has(entry.fields[later].tag.name) { candidates.push(later) }
    }
  }

  choices = match candidates {
    [] => return "has no {field.tag.parents.map(name => "\\{name}").join(" or ")} to belong to"
    [only] =>
      return "is out of place; if it belongs to {mention(entry, only)}, move it below that line"
    [first, second] => "{mention(entry, first)} or {mention(entry, second)}"
    else => "any of {candidates.size} lines, from {mention(entry, candidates[0])}"
      + " to {mention(entry, candidates[candidates.size - 1])}"
  }

  // An empty lesson line would take the one before out of its lessons.
  advice = if field.tag.role == :lesson {
    "give the one before its own \\{field.tag.name}, with its lesson's number"
  } else {
    "put an empty \\{field.tag.name} below the one before"
  }

  "could belong to {choices}; move it below the right one, or if it's there already, {advice}"
}

fn mention(entry: Entry, at: Size) -> Text {
  "the \\{entry.fields[at].tag.name} on line {entry.fields[at].line}"
}
