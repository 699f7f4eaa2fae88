// Finds what the writers should look at in a word list that could be read.
part entry_checks, review_rules, proofs/review

import ./alphabet { Alphabet }
import ./entries { Entry, Field }
import ./lessons
import ./problems { Problem }
import ./references { Index, leads_nowhere }
import ./restriction { Standing, is_cleared, is_within }
import ./secrets { Secrets }
import ./unclear_flag

pub type Review {
  pub readonly flags: List<Problem> = [],
  // Lines that stay out of the glossaries until they're corrected.
  pub readonly left_out: Set<Int> = Set(),
}
  // Nothing is left out without a word to the writers.
  claim every line in @left_out { is_flagged(@flags, line) }

pub fn review(entries: [Entry], secrets: Secrets, alphabet: Alphabet) -> Review {
  proved require identical(secrets, Secrets(entries, alphabet))
  claim every entry in entries { is_reviewed(result, entries, alphabet, secrets, entry) }

  // No word drops out of its lessons unnoticed because its meanings were never filled in.
  claim every entry in entries {
    has_written_meaning(entry) or is_flagged(result.flags, entry.fields[0].line)
  }

  // No line is left out for any other reason.
  claim every line in result.left_out { has_fault(entries, alphabet, secrets, line) }

  index = Index(entries, alphabet)
  var found = Review {}
  for done, entry in entries {
    invariant every earlier in entries[..done] {
      is_reviewed(found, entries, alphabet, secrets, earlier)
    }

    standings = restriction.standings(entry)
    found.check_entry(entry, alphabet)
    found.check_lessons(entry, standings)
    found.check_fields(entry, standings, secrets, index)
  }

  flags = problems.in_line_order(found.flags)
  Review { flags, left_out: take found.left_out }
}

fn Review.flag(edit self, field: Field, message: Str) {
  claim only_adds_flags(old self, self) and is_flagged(@flags, field.line)

  @flags.push(Problem { line: field.line, message: "\\{field.tag.name} {message}" })
}

fn Review.leave_out(edit self, field: Field, message: Str) {
  @flag(field, message)
  @left_out.add(field.line)
}

fn Review.check_fields(
  edit self,
  entry: Entry,
  standings: [Standing],
  secrets: Secrets,
  index: Index,
) {
  require standings.size == entry.fields.size
  proved require index.is_exact()
  claim (old @flags).is_prefix_of(@flags) and every line in old @left_out { @left_out.has(line) }
  claim every field in entry.fields {
    if field.place is :unclear(_, _) { is_flagged(@flags, field.line) }
  }

  claim every at, field in entry.fields {
    if leads_nowhere(index.entries, index.alphabet, entry, field)
        or (standings[at] != :restricted and gives_away(secrets, field)) {
      @left_out.has(field.line)
    }
  }

  claim every line in @left_out {
    (old @left_out).has(line) or any field in entry.fields {
      field.line == line
        and (leads_nowhere(index.entries, index.alphabet, entry, field)
          or gives_away(secrets, field))
    }
  }

  for at, field in entry.fields {
    if field.place is :unclear(_, _) { @flag(field, unclear_flag.message(entry, at)) }

    // A line is only flagged for the first reason to leave it out.
    objection = restricted_word_objection(secrets, field, standings[at])
      else index.objection(entry, field, standings[at])
    if objection is some(message) { @leave_out(field, message) }
  }
}

// Says what's wrong, if the field uses a restricted word and isn't restricted itself.
fn restricted_word_objection(secrets: Secrets, field: Field, standing: Standing) -> Text? {
  claim (result is not none) == (standing != :restricted and gives_away(secrets, field))

  if standing == :restricted { return none }

  line = try secrets.used_in(field.text)
  "uses the restricted word on line {line}; reword it, or restrict it too"
}
