// The terms that the claims about a word's meanings are proved with.
part of meanings

spec fn has_text(meanings: [Meaning], text: Text) -> Bool {
  any meaning in meanings { meaning.text == text }
}

// All the meanings of the headword or form are among these.
spec fn has_all(meanings: [Meaning], fields: [Field], left_out: Set<Int>, spelling: Int) -> Bool {
  every at, field in fields {
    if may_give(fields, left_out, at) and applies_to(fields, spelling, at) {
      has_text(meanings, field.text)
    }
  }
}

// If the field spells one of the words, its meanings have been found.
spec fn is_gathered(
  found: Map<Text, List<Meaning>>,
  fields: [Field],
  left_out: Set<Int>,
  alphabet: Alphabet,
  at: Int,
) -> Bool {
  every word_key, meanings in found {
    if spells(fields, left_out, alphabet, at, word_key) { has_all(meanings, fields, left_out, at) }
  }
}

spec fn is_sound(
  found: Map<Text, List<Meaning>>,
  entries: [Entry],
  left_out: Set<Int>,
  alphabet: Alphabet,
) -> Bool {
  every word_key, meanings in found {
    every meaning in meanings {
      is_entered_for(entries, left_out, alphabet, meaning.text, word_key)
    }
  }
}

proof fn comes_after_what_is_above(fields: [Field], at: Int, above: Int) {
  require is_within(fields, at, above)
  claim above <= at
}

proof fn meanings_are_no_secret(
  entries: [Entry],
  left_out: Set<Int>,
  alphabet: Alphabet,
  text: Text,
  word_key: Text,
) {
  claim if is_entered_for(entries, left_out, alphabet, text, word_key) {
    is_no_secret(entries, left_out, text)
  }

  prove every entry in entries {
    every at in 0..entry.fields.size {
      every above, other in entry.fields {
        if other.is_marked and is_within(entry.fields, at, above) {
          not may_show(entry.fields, left_out, at)
        }
      }
    }
  } by {
    restriction.marks_reach_down(entry.fields, above, at)
  }
}
