// The writers' own letters: the order that they sort in, and where a word begins and ends.
import unicode

// A letter may be several characters long, such as "tla".
pub type Alphabet {
  ranks: Map<Text, Int> = Map(),  // Each letter's key, and its place in the order, from 1.
  characters: Set<Char> = Set(),  // All the characters that the letters are written with.
  longest_letter: Size = 0,       // in characters
  pub readonly apostrophes: Apostrophes = :as_typed,
}

// How the marks that get typed for an apostrophe are read. As typed, each is a different character,
// and ʼ is always a letter. Only the search for restricted words reads them in the other ways.
pub type Apostrophes = as_typed | as_letters | as_gaps

pub data RepeatedLetter { letter: Text }

// What a spelling is compared by. It's never printed. Capitals and invisible characters don't
// count, and nor does whether an accented letter was typed as one character or as two.
pub fn key(spelling: Str) -> Text { unicode.nfc(unicode.name_key(visible(spelling))) }

pub fn visible(text: Str) -> Text {
  unicode.split_where(text, unicode.is_default_ignorable).join("")
}

pub fn keys_of(words: [Str]) -> List<Text> { words.map(word => key(word)) }

pub fn Alphabet.new() -> Alphabet { Alphabet {} }

pub fn Alphabet.is_empty(self) -> Bool { @ranks.is_empty() }

pub fn Alphabet.with_apostrophes(self, apostrophes: Apostrophes) -> Alphabet {
  Alphabet { ..self, apostrophes }
}

pub fn Alphabet.has_apostrophe(self) -> Bool { @characters.any(is_any_apostrophe) }

// Gives the next place in the order to these letters, which then sort alike.
pub fn Alphabet.add(edit self, letters: [Str]) {
  rank = @ranks.size + 1
  for letter in letters {
    letter_key = key(letter)
    if @ranks.get(letter_key) is some(known) and known != rank { fail RepeatedLetter { letter } }

    @ranks[letter_key] = rank
    @characters.extend(letter_key.char_list())
    @longest_letter = max(@longest_letter, letter_key.char_count())
  }
}

// Splits text at spaces and punctuation, and changes no word. A hyphen or a tone mark is part of a
// word, and so is an apostrophe inside one, and any punctuation that the writers use in their
// letters.
pub fn Alphabet.words(self, text: Str) -> List<Str> {
  var words = List<Str>()
  for run in unicode.split_where(text, c => @ends_word(c)) {
    word = unicode.trim_where(run, c => @is_trimmed(c))
    if not word.chars.all(c => is_hyphen(c) or unicode.is_default_ignorable(c)) { words.push(word) }
  }

  words
}

// Like `words`, but also splits at hyphens and apostrophes that aren't letters. This finds a word
// that has something attached to it, as in "ᎠᎹ's".
pub fn Alphabet.parts(self, text: Str) -> List<Str> {
  unicode.split_where(text, c => @is_between_letters(c)).filter(part => not key(part).is_empty())
}

// Some of a text, from byte `start` up to `end`, inside which no word could end. If it isn't apart
// from the fragment before, a word may end between them or may not.
pub data Fragment { start: Size, end: Size, is_apart: Bool, is_tone_mark: Bool }

// Splits text wherever a reader might take a word to end. A zero-width space may have been pasted
// into the middle of a word, a ? that's in the order may still be a question mark, and a backtick
// may be a quote.
pub fn Alphabet.fragments(self, text: Str) -> List<Fragment> {
  var fragments = List<Fragment>(), is_apart = true, is_ended = true
  for (start, c) in unicode.char_indices(text) {
    if @is_between_letters(c) {
      is_ended = true
      if c != zero_width_space { is_apart = true }
    } else if not unicode.is_default_ignorable(c) {
      is_punctuation = unicode.is_punctuation_or_symbol(c) or @is_read_alike(c)
      if is_ended or is_punctuation {
        fragments.push(Fragment { start, end: start, is_apart, is_tone_mark: is_tone_mark(c) })
      }

      fragments[fragments.size - 1].end = start + c.utf8_size()
      is_apart = false
      is_ended = is_punctuation
    }
  }

  fragments
}

// Returns the text from `start` up to `end`, with the rest of any word that's cut at either side.
pub fn Alphabet.whole_words(self, text: Str, start: Size, end: Size) -> Str {
  (_, before) = unicode.split_suffix_where(text[..start], c => not @ends_word(c))
  (after, _) = unicode.split_prefix_where(text[end..], c => not @ends_word(c))
  (quotes_before, _) = unicode.split_prefix_where(before, c => @is_trimmed(c))
  (_, quotes_after) = unicode.split_suffix_where(after, c => @is_trimmed(c))
  text[start - before.size + quotes_before.size..end + after.size - quotes_after.size]
}

// What a spelling of one or more words is compared by. Punctuation only counts if that's all it
// has.
pub fn Alphabet.phrase_key(self, spelling: Str) -> Text {
  words = @words(spelling)
  if words.is_empty() { key(spelling) } else { keys_of(words).join(" ") }
}

// Whether the character is an apostrophe, and it makes no difference which.
pub fn Alphabet.is_read_alike(self, c: Char) -> Bool {
  @apostrophes != :as_typed and is_any_apostrophe(c)
}

fn Alphabet.is_between_letters(self, c: Char) -> Bool {
  if @is_read_alike(c) { return @apostrophes == :as_gaps }

  c.is_space()
    or c == zero_width_space
    or (unicode.is_punctuation_or_symbol(c) and not is_tone_mark(c) and not @characters.has(c))
}

fn Alphabet.is_separator(self, c: Char) -> Bool { @is_between_letters(c) and not is_hyphen(c) }

fn Alphabet.ends_word(self, c: Char) -> Bool { @is_separator(c) and not is_apostrophe(c) }

// Whether the character is no part of a word that it's at the edge of.
fn Alphabet.is_trimmed(self, c: Char) -> Bool {
  @is_separator(c) or unicode.is_default_ignorable(c)
}

const zero_width_space: Char = '\u{200b}'

// A tone mark or an accent that stands by itself, such as ˥, ´ or `.
fn is_tone_mark(c: Char) -> Bool { unicode.category(c) == :modifier_symbol }

fn is_hyphen(c: Char) -> Bool { c is '-' | '\u{2010}' | '\u{2011}' }

fn is_apostrophe(c: Char) -> Bool { c is '\'' | '’' }

// A keyboard or a word processor may give any of these for another.
pub fn is_any_apostrophe(c: Char) -> Bool { is_apostrophe(c) or c is '‘' | '\u{2bc}' }

type Piece = gap | letter(rank: Int) | unknown(Char)

// Reads a spelling as the writers' letters, taking the longest one that fits at each point.
fn Alphabet.spell(self, spelling: Str) -> List<Piece> {
  var pieces = List<Piece>()
  spelling_key = key(spelling)
  for between_spaces in unicode.words(spelling_key) {
    characters = @words(between_spaces).join("").char_list()
    if not pieces.is_empty() and not characters.is_empty() { pieces.push(:gap) }

    var at = 0
    while at < characters.size {
      if @first_letter(characters[at..]) is some((rank, length)) {
        pieces.push(:letter(rank))
        at += length
      } else {
        c = characters[at]
        if not is_hyphen(c) and not is_apostrophe(c) { pieces.push(:unknown(c)) }
        at += 1
      }
    }
  }

  pieces
}

// Returns the rank and the length of the longest letter that the characters begin with.
fn Alphabet.first_letter(self, characters: [Char]) -> (Int, Size)? {
  var prefix = "", found: (Int, Size)? = none
  for at, c in characters.first_items(@longest_letter) {
    prefix.push_char(c)
    if @ranks.get(prefix) is some(rank) { found = (rank, at + 1) }
  }

  found
}

// Spellings sort as their keys do. A gap between words comes before every letter, and a character
// that isn't in the order comes after them all.
pub fn Alphabet.sort_key(self, spelling: Str) -> List<Int> {
  @spell(spelling).map(piece => match piece {
    :gap => 0
    :letter(rank) => rank
    :unknown(c) => @ranks.size + 1 + Int(c)
  })
}

// Items whose spellings sort alike keep their order.
pub fn Alphabet.sorted<T: Copy>(self, items: [T], spelling: fn(T) -> Text) -> List<T> {
  claim result.size == items.size
  claim every item in items {
    any kept in result { identical(kept, item) }
  }

  claim every kept in result {
    any item in items { identical(kept, item) }
  }

  claim every i in 1..result.size {
    @sort_key(spelling(result[i - 1])) <= @sort_key(spelling(result[i]))
  }

  rising_order(items.map(item => @sort_key(spelling(item)))).map(at => items[at])
}

// Returns the position of each key, from the lowest key to the highest.
fn rising_order(keys: [List<Int>]) -> List<Int> {
  claim result.size == keys.size and every at in 0..keys.size { result.has(at) }
  claim every i in 1..result.size { keys[result[i - 1]] <= keys[result[i]] }

  List.filled_by(keys.size, at => at).sorted_by(at => keys[at][..])
}

// Returns the first character that isn't in the order, as a capital if it was typed as one.
pub fn Alphabet.first_unknown(self, spelling: Str) -> Char? {
  for piece in @spell(spelling) {
    if piece is :unknown(c) {
      return spelling.chars.first_where(typed => unicode.fold_char(typed) == c) else c
    }
  }

  none
}
