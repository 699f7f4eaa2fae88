// The restricted headwords and forms, which another field could give away by using them.
import unicode
import ./alphabet { Alphabet, visible }
import ./entries { Entry, Field }
import ./readings { Fragment, Reading, is_any_apostrophe }
import ./restriction { Standing }

// A restricted word that's found by any of the searches counts.
pub type Secrets { searches: List<Search> }

// One way to read a text, and the spellings that it's then compared with.
data Search { reading: Reading, spellings: Frozen<Spellings> }

pub fn Secrets.new(entries: [Entry], alphabet: Alphabet) -> Secrets {
  public = spellings_with(:public, entries)
  restricted = spellings_with(:restricted, entries)
  as_typed = Frozen.of(Spellings(public, restricted, Reading(:as_typed, alphabet)))
  as_letters = Frozen.of(Spellings(public, restricted, Reading(:as_letters, alphabet)))
  var searches: List<Search> = [
    Search { reading: as_typed.reading, spellings: as_typed },
    Search { reading: as_letters.reading, spellings: as_letters },
  ]

  // If the order has no apostrophe, any that's in a text may be punctuation.
  if not alphabet.characters.any(is_any_apostrophe) {
    searches.push(Search { reading: Reading(:as_gaps, alphabet), spellings: as_typed })
  }

  Secrets { searches }
}

// Returns the line of a restricted spelling that the text uses: the first that a search finds.
pub fn Secrets.used_in(self, text: Str) -> Int? {
  has_apostrophe = text.chars.any(is_any_apostrophe)
  var fragments = List<Fragment>()
  for at, search in @searches {
    if not search.reading.is_worth_trying(text) { continue }

    // Splitting is slow, and a text with no apostrophe has the same fragments in every reading.
    if at == 0 or has_apostrophe { fragments = search.reading.fragments(text) }
    if search.spellings.first_in(text, fragments) is some(line) { return line }
  }

  none
}

fn spellings_with(wanted: Standing, entries: [Entry]) -> List<Field> {
  var found = List<Field>()
  for entry in entries {
    for at, standing in restriction.standings(entry) {
      field = entry.fields[at]
      if standing == wanted and field.is_spelling() { found.push(field) }
    }
  }

  found
}

// The headwords and forms, in one reading.
type Spellings {
  reading: Reading,
  public: Set<Text>,  // The phrase key of each spelling that has no restriction.
  // Tone marks are left out of these keys, since a text may have more of them than a secret has.
  by_letters: Map<Text, List<Secret>> = Map(),
  most_letters: Size = 0,  // in bytes, with any tone marks
}

fn Spellings.new(public: [Field], restricted: [Field], take reading: Reading) -> Spellings {
  keys = Set.of(public.map(field => reading.phrase_key(field.text)))
  var spellings = Spellings { reading, public: keys }
  for field in restricted { spellings.add(field) }
  spellings
}

fn Spellings.add(edit self, field: Field) {
  if @reading.is_placeholder(field.text) { return }

  phrase_key = @reading.phrase_key(visible(field.text))
  if @is_always_lifted(field.text, phrase_key) { return }

  fragments = @reading.fragments(field.text)
  secret = Secret(field.line, phrase_key, fragments)
  var toneless = ""
  for fragment in fragments {
    if not fragment.is_tone_mark { toneless.add(fragment.letters) }
  }

  @most_letters = max(@most_letters, secret.letters.size)
  @by_letters.get_or_insert(toneless, []).push(secret)
}

// Returns the line of the first restricted spelling among the text's fragments.
fn Spellings.first_in(self, text: Str, fragments: [Fragment]) -> Int? {
  for first in 0..fragments.size {
    var letters = ""
    for last in first..fragments.size {
      if not fragments[last].is_tone_mark { letters.add(fragments[last].letters) }

      // Any number of tone marks may be in a gap, but those at the start have to be the secret's.
      least_size = if letters.is_empty() { last + 1 - first } else { letters.size }
      if least_size > @most_letters { break }

      alike = @by_letters.get(letters) else continue
      (start, end) = (fragments[first].start, fragments[last].end)
      secret = alike.first_where(each => {
        each.could_be(fragments[first..=last]) and not @is_lifted_as(each, text[start..end])
      }) else continue

      if not @is_other_word(text, start, end) { return secret.line }
    }
  }

  none
}

// A spelling that's also entered with no restriction is a different word, which may be shown. But
// with another apostrophe it's no longer that spelling, so one that has any is still looked for.
fn Spellings.is_always_lifted(self, spelling: Str, phrase_key: Str) -> Bool {
  @public.has(phrase_key) and not spelling.chars.any(c => @reading.is_interchangeable(c))
}

// Whether the secret's spelling, with the apostrophes that were found, is an unrestricted one.
fn Spellings.is_lifted_as(self, secret: Secret, found: Str) -> Bool {
  marks = found.chars.filter(c => @reading.is_interchangeable(c))
  var respelled = ""
  for at, between in unicode.split_where(secret.phrase_key, c => @reading.is_interchangeable(c)) {
    respelled.add(between)
    if marks.get(at) is some(mark) { respelled.push_char(mark) }
  }

  @public.has(respelled)
}

// Whether the letters that were found belong to an unrestricted spelling, as "ama" does to "ama:"
// if the order has "a:", or to the stem "-ama-". A compound with other parts doesn't count.
fn Spellings.is_other_word(self, text: Str, start: Size, end: Size) -> Bool {
  @reading.any_whole_words(text, start, end, words => {
    @public.has(@reading.phrase_key(words))
      and @reading.count_parts(words) == @reading.count_parts(text[start..end])
  })
}

// One restricted spelling.
data Secret {
  line: Int,
  phrase_key: Text,
  letters: Text = "",
  breaks: Map<Size, Bool> = Map(),  // Where a word may end in those, and whether it's sure to.
  gaps: Set<Size> = Set(),          // The breaks where a space, a hyphen or the like was typed.
}

fn Secret.new(line: Int, take phrase_key: Text, fragments: [Fragment]) -> Secret {
  var secret = Secret { line, phrase_key }
  for i, fragment in fragments {
    if i > 0 {
      secret.breaks[secret.letters.size] = fragment.is_apart
      if fragments[i - 1].end < fragment.start { secret.gaps.add(secret.letters.size) }
    }

    secret.letters.add(fragment.letters)
  }

  secret
}

// Whether the fragments have the secret's letters, and wherever a word is sure to end in one of
// them, it may in the other. A tone mark may be one of those letters, or may be in a gap.
fn Secret.could_be(self, fragments: [Fragment]) -> Bool {
  var reached: List<Size> = [0]  // How far into the letters each way of reading the marks has got.
  for i, fragment in fragments {
    var next = List<Size>()
    for at in reached {
      if i > 0 and fragment.is_apart and not @breaks.has(at) { continue }
      if @goes_on_with(at, fragment.letters) { next.push_unique(at + fragment.letters.size) }
      if fragment.is_tone_mark and @gaps.has(at) { next.push_unique(at) }
    }

    if next.is_empty() { return false }
    reached = next
  }

  reached.has(@letters.size)
}

// Whether these letters come at `at`, and no word is sure to end among them.
fn Secret.goes_on_with(self, at: Size, letters: Str) -> Bool {
  for inside in at + 1..at + letters.size {
    if @breaks.get(inside) == true { return false }
  }

  @letters.bytes[at..].starts_with(letters)
}
