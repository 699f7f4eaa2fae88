// Finds the meanings that the writers entered for a word, whatever their lessons.
part meanings_rules, proofs/meanings

import ./alphabet { Alphabet, key }
import ./entries { Entry, Field }
import ./glossary { may_show }
import ./restriction { is_within }

data Meaning { line: Int, text: Text }

// Returns the meanings of each word, which is given by its key. They're printed in glossaries, so
// only fields that a glossary may show count. `left_out` has the lines that a review kept back.
pub fn of_words(
  word_keys: Set<Text>,
  entries: [Entry],
  left_out: Set<Int>,
  alphabet: Alphabet,
) -> Map<Text, List<Text>> {
  claim every word_key in word_keys { result.has(word_key) }
  claim every word_key, texts in result {
    are_meanings_of(entries, left_out, alphabet, texts, word_key)
  }

  claim every _, texts in result {
    every text in texts { is_no_secret(entries, left_out, text) }
  }

  found = gather(word_keys, entries, left_out, alphabet)
  prove every word_key, meanings in found {
    every meaning in meanings { is_no_secret(entries, left_out, meaning.text) }
  } by {
    meanings_are_no_secret(entries, left_out, alphabet, meaning.text, word_key)
  }

  var texts_by_word = Map<Text, List<Text>>()
  for word_key, meanings in found {
    texts = distinct_texts(meanings)
    prove are_meanings_of(entries, left_out, alphabet, texts, word_key)
    texts_by_word[word_key] = texts
  }

  texts_by_word
}

fn gather(
  word_keys: Set<Text>,
  entries: [Entry],
  left_out: Set<Int>,
  alphabet: Alphabet,
) -> Map<Text, List<Meaning>> {
  claim every word_key in word_keys { result.has(word_key) }
  claim is_sound(result, entries, left_out, alphabet)
  claim every word_key, meanings in result {
    every text: Text {
      if is_entered_for(entries, left_out, alphabet, text, word_key) { has_text(meanings, text) }
    }
  }

  var found = Map.of(word_keys.keys(), word_key => (word_key, List<Meaning>()))
  for done, entry in entries {
    invariant is_sound(found, entries, left_out, alphabet)

    is_allowed = glossary.allowed_fields(entry, left_out)
    for at, field in entry.fields {
      invariant every earlier in entries[..done] {
        every i in 0..earlier.fields.size {
          is_gathered(found, earlier.fields, left_out, alphabet, i)
        }
      }

      invariant every i in 0..at { is_gathered(found, entry.fields, left_out, alphabet, i) }
      invariant is_sound(found, entries, left_out, alphabet)

      if is_allowed[at] and entered_word(field, alphabet) is some(word_key) {
        if edit found.get(word_key) is some(meanings) {
          own = of_spelling(entry, at, is_allowed, proof_only(left_out))
          prove spells(entry.fields, left_out, alphabet, at, word_key)
          prove every meaning in own {
            is_entered_for(entries, left_out, alphabet, meaning.text, word_key)
          }

          meanings.append(own)
        }
      }
    }
  }

  found
}

// The key of a headword or a form, unless it's a phrase.
fn entered_word(field: Field, alphabet: Alphabet) -> Text? {
  claim (result is not none)
    == (field.tag.role is :headword | :form
      and not field.text.is_empty()
      and alphabet.words(field.text).size == 1)
  claim if result is some(word_key) { word_key == key(alphabet.words(field.text)[0]) }

  if not field.is_spelling() { return none }

  [word] = alphabet.words(field.text) else return none
  key(word)
}

fn of_spelling(
  entry: Entry,
  spelling: Size,
  is_allowed: [Bool],
  left_out: ProofOnly<Set<Int>>,
) -> List<Meaning> {
  proved require spelling < entry.fields.size and entry.fields[spelling].tag.role != :meaning
  proved require is_allowed.size == entry.fields.size
    and every at in 0..is_allowed.size { is_allowed[at] == may_show(entry.fields, left_out, at) }
  claim has_all(result, entry.fields, left_out, spelling)
  claim every meaning in result {
    any at, field in entry.fields {
      field.text == meaning.text
        and may_give(entry.fields, left_out, at)
        and applies_to(entry.fields, spelling, at)
    }
  }

  (start, end) = if meaning_above(entry, spelling) is some(nearest) {
    (nearest, nearest + 1)
  } else {
    (0, entry.fields.size)
  }

  var meanings = List<Meaning>()
  for at in start..end {
    field = entry.fields[at]
    if is_allowed[at] and field.tag.role == :meaning and not field.text.is_empty() {
      meanings.push(Meaning { line: field.line, text: field.text })
    }
  }

  meanings
}

// The nearest meaning that the field is beneath.
fn meaning_above(entry: Entry, below: Size) -> Size? {
  proved require below < entry.fields.size and entry.fields[below].tag.role != :meaning
  claim if result is some(nearest) {
    nearest < below
      and entry.fields[nearest].tag.role == :meaning
      and is_within(entry.fields, below, nearest)
  }

  claim every above, field in entry.fields {
    if field.tag.role == :meaning and is_within(entry.fields, below, above) {
      result is some(nearest) and above <= nearest
    }
  }

  :under(parent) = entry.fields[below].place else return none
  prove every above in 0..entry.fields.size {
    if is_within(entry.fields, parent, above) { above <= parent }
  } by {
    comes_after_what_is_above(entry.fields, parent, above)
  }

  if entry.fields[parent].tag.role == :meaning { parent } else { meaning_above(entry, parent) }
}

// The entries are sorted by their headwords, so their meanings have to be put back in line order.
fn distinct_texts(meanings: [Meaning]) -> List<Text> {
  claim repeats_none(result) and every text in result { has_text(meanings, text) }
  claim every meaning in meanings { result.has(meaning.text) }

  var texts = List<Text>(), seen = Set<Text>()
  in_order = meanings.sorted_by(each => each.line)
  for done, meaning in in_order {
    invariant every earlier in in_order[..done] { texts.has(earlier.text) }
    invariant every text in seen { texts.has(text) }

    if not seen.has(meaning.text) {
      seen.add(meaning.text)
      texts.push(meaning.text)
    }
  }

  texts
}
