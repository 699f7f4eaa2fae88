// Which meanings a word has to be given, and which it mustn't be. The claims use these terms.
part of meanings

// The field is a meaning with some text, which a glossary may show.
spec fn may_give(fields: [Field], left_out: Set<Int>, at: Int) -> Bool {
  may_show(fields, left_out, at)
    and fields[at].tag.role == :meaning
    and not fields[at].text.is_empty()
}

// If a headword or a form is beneath any of its entry's meanings, it has only the nearest.
spec fn applies_to(fields: [Field], spelling: Int, meaning: Int) -> Bool {
  every above in 0..fields.size {
    if fields[above].tag.role == :meaning and is_within(fields, spelling, above) {
      above <= meaning and is_within(fields, spelling, meaning)
    }
  }
}

// The field is a headword or a form that a glossary may show, and is just this word.
spec fn spells(
  fields: [Field],
  left_out: Set<Int>,
  alphabet: Alphabet,
  at: Int,
  word_key: Text,
) -> Bool {
  may_show(fields, left_out, at) and entered_word(fields[at], alphabet) == word_key
}

spec fn is_meaning_of(
  fields: [Field],
  left_out: Set<Int>,
  alphabet: Alphabet,
  at: Int,
  word_key: Text,
) -> Bool {
  may_give(fields, left_out, at) and any spelling in 0..fields.size {
    spells(fields, left_out, alphabet, spelling, word_key) and applies_to(fields, spelling, at)
  }
}

spec fn is_entered_for(
  entries: [Entry],
  left_out: Set<Int>,
  alphabet: Alphabet,
  text: Text,
  word_key: Text,
) -> Bool {
  opaque

  any entry in entries {
    any at, field in entry.fields {
      field.text == text and is_meaning_of(entry.fields, left_out, alphabet, at, word_key)
    }
  }
}

// The texts are exactly those of the word's meanings, and none is repeated.
pub spec fn are_meanings_of(
  entries: [Entry],
  left_out: Set<Int>,
  alphabet: Alphabet,
  texts: [Text],
  word_key: Text,
) -> Bool {
  opaque

  repeats_none(texts) and every text: Text {
    texts.has(text) == is_entered_for(entries, left_out, alphabet, text, word_key)
  }
}

spec fn repeats_none(texts: [Text]) -> Bool {
  every i in 0..texts.size {
    every j in 0..i { texts[j] != texts[i] }
  }
}

// Some field has this text, and neither it nor any that it's beneath is marked or left out.
pub spec fn is_no_secret(entries: [Entry], left_out: Set<Int>, text: Text) -> Bool {
  any entry in entries {
    any at, field in entry.fields {
      field.text == text and every above, other in entry.fields {
        if is_within(entry.fields, at, above) {
          not other.is_marked and not left_out.has(other.line)
        }
      }
    }
  }
}
