// The restricted headwords and forms, which another field could give away by using them.
import unicode
import ./alphabet { Alphabet, Fragment, key, visible }
import ./entries { Entry, Field }
import ./restriction { Standing }

// A place in a spelling's letters where a word may end, and whether it's sure to.
type Breaks = Map<Size, Bool>

data Secret { line: Int, breaks: Breaks }

pub type Secrets {
  by_letters: Map<Text, List<Secret>> = Map(),
  most_letters: Size = 0,  // in bytes
  public: Set<Text>,       // The phrase key of each spelling that has no restriction.
}

// A spelling that's also entered with no restriction is a different word, which may be shown.
pub fn Secrets.new(entries: [Entry], alphabet: Alphabet) -> Secrets {
  public = Set.of(spellings_with(:public, entries).map(field => alphabet.phrase_key(field.text)))
  var secrets = Secrets { public }
  for field in spellings_with(:restricted, entries) {
    if not secrets.public.has(alphabet.phrase_key(visible(field.text))) {
      secrets.add(field, alphabet)
    }
  }

  secrets
}

fn spellings_with(wanted: Standing, entries: [Entry]) -> List<Field> {
  var found = List<Field>()
  for entry in entries {
    for at, standing in restriction.standings(entry) {
      field = entry.fields[at]
      if standing == wanted and field.is_spelling() { found.push(field) }
    }
  }

  found
}

fn Secrets.add(edit self, field: Field, alphabet: Alphabet) {
  // A placeholder such as ? is no word, even if the order has it as a letter.
  if field.text.chars.all(c => c.is_space() or unicode.is_punctuation_or_symbol(c)) { return }

  fragments = alphabet.fragments(field.text)
  keys = letters_of(field.text, fragments)
  letters = keys.join("")
  @most_letters = max(@most_letters, letters.size)
  secret = Secret { line: field.line, breaks: breaks_between(fragments, keys) }
  @by_letters.get_or_insert(letters, []).push(secret)
}

// Accents are kept apart from their letters, so that the keys can be joined.
fn letters_of(text: Str, fragments: [Fragment]) -> List<Text> {
  fragments.map(fragment => unicode.nfd(key(text[fragment.start..fragment.end])))
}

fn breaks_between(fragments: [Fragment], keys: [Text]) -> Breaks {
  var breaks = Map<Size, Bool>(), at: Size = 0
  for i in 1..fragments.size {
    at += keys[i - 1].size
    breaks[at] = fragments[i].is_apart
  }

  breaks
}

// Wherever a word is sure to end in one of them, it may in the other.
fn could_agree(a: Breaks, b: Breaks) -> Bool {
  a.all((at, is_sure) => not is_sure or b.has(at))
    and b.all((at, is_sure) => not is_sure or a.has(at))
}

// Returns the line of the first restricted spelling that the text uses.
pub fn Secrets.used_in(self, text: Str, alphabet: Alphabet) -> Int? {
  fragments = alphabet.fragments(text)
  keys = letters_of(text, fragments)
  for first in 0..fragments.size {
    var letters = ""
    for last in first..fragments.size {
      letters.add(keys[last])
      if letters.size > @most_letters { break }

      alike = @by_letters.get(letters) else continue
      breaks = breaks_between(fragments[first..=last], keys[first..=last])
      secret = alike.first_where(each => could_agree(each.breaks, breaks)) else continue
      if not @is_other_word(text, fragments[first].start, fragments[last].end, alphabet) {
        return secret.line
      }
    }
  }

  none
}

// Whether the letters that were found belong to an unrestricted spelling, as "ama" does to "ama:"
// if the order has "a:", or to the stem "-ama-". A compound with other parts doesn't count.
fn Secrets.is_other_word(self, text: Str, start: Size, end: Size, alphabet: Alphabet) -> Bool {
  words = alphabet.whole_words(text, start, end)
  @public.has(alphabet.phrase_key(words))
    and alphabet.parts(words).size == alphabet.parts(text[start..end]).size
}
