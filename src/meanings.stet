// Finds the meanings that the writers entered for a word, whatever their lessons.
import ./alphabet { Alphabet, key }
import ./entries { Entry, Field }
import ./glossary

data Meaning { line: Int, text: Text }

// Returns the meanings of each word, which is given by its key. They're printed in glossaries, so
// only fields that a glossary may show count. `left_out` has the lines that a review kept back.
pub fn of_words(
  word_keys: Set<Text>,
  entries: [Entry],
  left_out: Set<Int>,
  alphabet: Alphabet,
) -> Map<Text, List<Text>> {
  var found = Map.of(word_keys.keys(), word_key => (word_key, List<Meaning>()))
  for entry in entries {
    is_allowed = glossary.allowed_fields(entry, left_out)
    for at, field in entry.fields {
      if is_allowed[at] and entered_word(field, alphabet) is some(word_key) {
        if edit found.get(word_key) is some(meanings) {
          meanings.append(of_spelling(entry, at, is_allowed))
        }
      }
    }
  }

  Map.of_pairs(found.map((word_key, meanings) => (word_key, distinct_texts(meanings))))
}

// The key of a headword or a form, unless it's a phrase.
fn entered_word(field: Field, alphabet: Alphabet) -> Text? {
  if not field.is_spelling() { return none }

  [word] = alphabet.words(field.text) else return none
  key(word)
}

fn of_spelling(entry: Entry, spelling: Size, is_allowed: [Bool]) -> List<Meaning> {
  (start, end) = if meaning_above(entry, spelling) is some(nearest) {
    (nearest, nearest + 1)
  } else {
    (0, entry.fields.size)
  }

  var meanings = List<Meaning>()
  for at in start..end {
    field = entry.fields[at]
    if is_allowed[at] and field.tag.role == :meaning and not field.text.is_empty() {
      meanings.push(Meaning { line: field.line, text: field.text })
    }
  }

  meanings
}

// The nearest meaning that the field is beneath.
fn meaning_above(entry: Entry, below: Size) -> Size? {
  var at = below
  while entry.fields[at].place is :under(parent) {
    if entry.fields[parent].tag.role == :meaning { return parent }
    at = parent
  }

  none
}

// The entries are sorted by their headwords, so their meanings have to be put back in line order.
fn distinct_texts(meanings: [Meaning]) -> List<Text> {
  var texts = List<Text>(), seen = Set<Text>()
  for meaning in meanings.sorted_by(each => each.line) {
    if not seen.has(meaning.text) {
      seen.add(meaning.text)
      texts.push(meaning.text)
    }
  }

  texts
}
