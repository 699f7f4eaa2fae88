// The restricted headwords and forms, which another field could give away by using them.
import unicode
import ./alphabet { Alphabet, Fragment, is_any_apostrophe, key, visible }
import ./entries { Entry, Field }
import ./restriction { Standing }

// A place in a spelling's letters where a word may end, and whether it's sure to.
type Breaks = Map<Size, Bool>

data Secret {
  line: Int,
  phrase_key: Text,
  letters: Text = "",
  breaks: Breaks = Map(),
  gaps: Set<Size> = Set(),  // The breaks where something was typed, such as a space or a hyphen.
}

// An apostrophe may be a letter or punctuation, and may have been typed as any of four marks. So a
// text is read in more than one way, and a restricted word that's found in any of them counts.
pub type Secrets {
  as_typed: Search,
  as_letters: Search,
  with_gaps: Alphabet?,  // If the order has no apostrophe, each of them may be punctuation.
}

// The spellings, as they're read with one alphabet.
type Search {
  alphabet: Alphabet,
  // Tone marks are left out of these keys, since a text may have more of them than a secret has.
  by_letters: Map<Text, List<Secret>> = Map(),
  most_letters: Size = 0,  // in bytes, with any tone marks
  public: Set<Text>,       // The phrase key of each spelling that has no restriction.
}

pub fn Secrets.new(entries: [Entry], alphabet: Alphabet) -> Secrets {
  public = spellings_with(:public, entries)
  restricted = spellings_with(:restricted, entries)
  Secrets {
    as_typed: Search(public, restricted, alphabet),
    as_letters: Search(public, restricted, alphabet.with_apostrophes(:as_letters)),
    with_gaps: if alphabet.has_apostrophe() { none } else { alphabet.with_apostrophes(:as_gaps) },
  }
}

// Returns the line of a restricted spelling that the text uses: the first that a reading finds.
pub fn Secrets.used_in(self, text: Str, alphabet: Alphabet) -> Int? {
  var reading = Reading(text, alphabet)
  if @as_typed.first_in(reading, alphabet) is some(line) { return line }

  // A text with no apostrophe reads the same. It's still searched again, since this time the
  // unrestricted "ama’" doesn't pass for "ama".
  if text.chars.any(is_any_apostrophe) { reading = Reading(text, @as_letters.alphabet) }
  if @as_letters.first_in(reading, alphabet) is some(line) { return line }

  // Only ʼ is left to try as a gap, since the first reading took the other three for that.
  if not text.contains("\u{2bc}") { return none }
  @as_typed.first_in(Reading(text, try @with_gaps), alphabet)
}

fn spellings_with(wanted: Standing, entries: [Entry]) -> List<Field> {
  var found = List<Field>()
  for entry in entries {
    for at, standing in restriction.standings(entry) {
      field = entry.fields[at]
      if standing == wanted and field.is_spelling() { found.push(field) }
    }
  }

  found
}

fn Search.new(public: [Field], restricted: [Field], alphabet: Alphabet) -> Search {
  var search = Search {
    alphabet,
    public: Set.of(public.map(field => alphabet.phrase_key(field.text))),
  }

  for field in restricted { search.add(field) }
  search
}

// Whether the four marks count as one letter.
fn Search.has_one_apostrophe(self) -> Bool { @alphabet.apostrophes == :as_letters }

fn Search.add(edit self, field: Field) {
  // A placeholder such as ? is no word, even if the order has it as a letter.
  seen = if @has_one_apostrophe() { straightened(visible(field.text)) } else { field.text }
  if seen.chars.all(c => c.is_space() or unicode.is_punctuation_or_symbol(c)) { return }

  // A spelling that's also entered with no restriction is a different word, which may be shown.
  // With another apostrophe, it's no longer that spelling.
  phrase_key = @alphabet.phrase_key(visible(field.text))
  if @public.has(phrase_key) and not (@has_one_apostrophe() and seen.has('\'')) { return }

  Reading { fragments, keys, .. } = Reading(field.text, @alphabet)
  var secret = Secret { line: field.line, phrase_key }, toneless = ""
  for i, fragment in fragments {
    if i > 0 {
      secret.breaks[secret.letters.size] = fragment.is_apart
      if fragments[i - 1].end < fragment.start { secret.gaps.add(secret.letters.size) }
    }

    secret.letters.add(keys[i])
    if not fragment.is_tone_mark { toneless.add(keys[i]) }
  }

  @most_letters = max(@most_letters, secret.letters.size)
  @by_letters.get_or_insert(toneless, []).push(secret)
}

fn straightened(text: Str) -> Text { unicode.split_where(text, is_any_apostrophe).join("'") }

// A text as it's compared, with the letters of each of its fragments.
data Reading { text: Str, fragments: List<Fragment>, keys: List<Text> }

// Accents are kept apart from their letters, so that the keys can be joined.
fn Reading.new(text: Str, alphabet: Alphabet) -> Reading {
  fragments = alphabet.fragments(text)
  keys = fragments.map(fragment => {
    letters = text[fragment.start..fragment.end]
    if letters.chars.all(c => alphabet.is_read_alike(c)) { "'" } else { unicode.nfd(key(letters)) }
  })

  Reading { text, fragments, keys }
}

// Whether the fragments have the secret's letters, and wherever a word is sure to end in one of
// them, it may in the other. A tone mark may be one of those letters, or may be in a gap.
fn Secret.could_be(self, fragments: [Fragment], keys: [Text]) -> Bool {
  var reached: List<Size> = [0]  // How far into the letters each way of reading the marks has got.
  for i, fragment in fragments {
    var next = List<Size>()
    for at in reached {
      if i > 0 and fragment.is_apart and not @breaks.has(at) { continue }
      if @goes_on_with(at, keys[i]) { next.push_unique(at + keys[i].size) }
      if fragment.is_tone_mark and @gaps.has(at) { next.push_unique(at) }
    }

    if next.is_empty() { return false }
    reached = next
  }

  reached.has(@letters.size)
}

// Whether these letters come at `at`, and no word is sure to end among them.
fn Secret.goes_on_with(self, at: Size, letters: Str) -> Bool {
  for inside in at + 1..at + letters.size {
    if @breaks.get(inside) == true { return false }
  }

  @letters.bytes[at..].starts_with(letters)
}

// Returns the line of the first restricted spelling among the text's fragments.
fn Search.first_in(self, reading: Reading, writers: Alphabet) -> Int? {
  Reading { text, fragments, keys } = reading
  for first in 0..fragments.size {
    var letters = ""
    for last in first..fragments.size {
      if not fragments[last].is_tone_mark { letters.add(keys[last]) }

      // Any number of tone marks may be in a gap, but those at the start have to be the secret's.
      least_size = if letters.is_empty() { last + 1 - first } else { letters.size }
      if least_size > @most_letters { break }

      alike = @by_letters.get(letters) else continue
      (start, end) = (fragments[first].start, fragments[last].end)
      secret = alike.first_where(each => {
        each.could_be(fragments[first..=last], keys[first..=last])
          and not @is_entered_as(each, text[start..end])
      }) else continue

      if not @is_other_word(text, start, end, writers) { return secret.line }
    }
  }

  none
}

// Whether the secret's spelling, with the apostrophes that were found, is an unrestricted one.
fn Search.is_entered_as(self, secret: Secret, found: Str) -> Bool {
  if not @has_one_apostrophe() { return false }

  marks = found.char_list().filter(is_any_apostrophe)
  var respelled = ""
  for at, between in unicode.split_where(secret.phrase_key, is_any_apostrophe) {
    respelled.add(between)
    if marks.get(at) is some(mark) { respelled.push_char(mark) }
  }

  @public.has(respelled)
}

// Whether the letters that were found belong to an unrestricted spelling, as "ama" does to "ama:"
// if the order has "a:", or to the stem "-ama-". A compound with other parts doesn't count. The
// writers' own alphabet says which apostrophes around the word may just be quotes.
fn Search.is_other_word(self, text: Str, start: Size, end: Size, writers: Alphabet) -> Bool {
  [@alphabet.whole_words(text, start, end), writers.whole_words(text, start, end)].any(words => {
    @public.has(@alphabet.phrase_key(words))
      and @alphabet.parts(words).size == @alphabet.parts(text[start..end]).size
  })
}
