// The writers' own letters: the order that they sort in, and where a word begins and ends.
import unicode

// A letter may be several characters long, such as "tla".
pub type Alphabet {
  ranks: Map<Text, Int> = Map(),  // Each letter's key, and its place in the order, from 1.
  longest_letter: Size = 0,       // in characters
  // All the characters that the letters are written with.
  pub readonly characters: Set<Char> = Set(),
}

pub data RepeatedLetter { letter: Text }

// What a spelling is compared by. It's never printed. Capitals and invisible characters don't
// count, and nor does whether an accented letter was typed as one character or as two.
pub fn key(spelling: Str) -> Text { unicode.nfc(unicode.name_key(visible(spelling))) }

pub fn visible(text: Str) -> Text {
  unicode.split_where(text, unicode.is_default_ignorable).join("")
}

pub fn keys_of(words: [Str]) -> List<Text> { words.map(word => key(word)) }

pub fn Alphabet.new() -> Alphabet { Alphabet {} }

pub fn Alphabet.is_empty(self) -> Bool { @ranks.is_empty() }

// The same alphabet, but with these characters kept in their words as if they were in the order.
pub fn Alphabet.with_characters(self, more: [Char]) -> Alphabet {
  Alphabet { ..self, characters: @characters.union(Set.of(more)) }
}

// Gives the next place in the order to these letters, which then sort alike.
pub fn Alphabet.add(edit self, letters: [Str]) {
  rank = @ranks.size + 1
  for letter in letters {
    letter_key = key(letter)
    if @ranks.get(letter_key) is some(known) and known != rank { fail RepeatedLetter { letter } }

    @ranks[letter_key] = rank
    @characters.extend(letter_key.char_list())
    @longest_letter = max(@longest_letter, letter_key.char_count())
  }
}

// Splits text at spaces and punctuation, and changes no word. A hyphen or a tone mark is part of a
// word, and so is an apostrophe inside one, and any punctuation that the writers use in their
// letters.
pub fn Alphabet.words(self, text: Str) -> List<Str> {
  var words = List<Str>()
  for run in unicode.split_where(text, c => @ends_word(c)) {
    word = unicode.trim_where(run, c => @is_trimmed(c))
    if not word.chars.all(c => is_hyphen(c) or unicode.is_default_ignorable(c)) { words.push(word) }
  }

  words
}

// What a spelling of one or more words is compared by. Punctuation only counts if that's all it
// has.
pub fn Alphabet.phrase_key(self, spelling: Str) -> Text {
  words = @words(spelling)
  if words.is_empty() { key(spelling) } else { keys_of(words).join(" ") }
}

pub fn Alphabet.is_between_letters(self, c: Char) -> Bool {
  c.is_space()
    or c == zero_width_space
    or (unicode.is_punctuation_or_symbol(c) and not is_tone_mark(c) and not @characters.has(c))
}

fn Alphabet.is_separator(self, c: Char) -> Bool { @is_between_letters(c) and not is_hyphen(c) }

pub fn Alphabet.ends_word(self, c: Char) -> Bool { @is_separator(c) and not is_apostrophe(c) }

// Whether the character is no part of a word that it's at the edge of.
pub fn Alphabet.is_trimmed(self, c: Char) -> Bool {
  @is_separator(c) or unicode.is_default_ignorable(c)
}

pub const zero_width_space: Char = '\u{200b}'

// A tone mark or an accent that stands by itself, such as ˥, ´ or `.
pub fn is_tone_mark(c: Char) -> Bool { unicode.category(c) == :modifier_symbol }

fn is_hyphen(c: Char) -> Bool { c is '-' | '\u{2010}' | '\u{2011}' }

fn is_apostrophe(c: Char) -> Bool { c is '\'' | '’' }

type Piece = gap | letter(rank: Int) | unknown(Char)

// Reads a spelling as the writers' letters, taking the longest one that fits at each point.
fn Alphabet.spell(self, spelling: Str) -> List<Piece> {
  var pieces = List<Piece>()
  spelling_key = key(spelling)
  for between_spaces in unicode.words(spelling_key) {
    characters = @words(between_spaces).join("").char_list()
    if not pieces.is_empty() and not characters.is_empty() { pieces.push(:gap) }

    var at = 0
    while at < characters.size {
      if @first_letter(characters[at..]) is some((rank, length)) {
        pieces.push(:letter(rank))
        at += length
      } else {
        c = characters[at]
        if not is_hyphen(c) and not is_apostrophe(c) { pieces.push(:unknown(c)) }
        at += 1
      }
    }
  }

  pieces
}

// Returns the rank and the length of the longest letter that the characters begin with.
fn Alphabet.first_letter(self, characters: [Char]) -> (Int, Size)? {
  var prefix = "", found: (Int, Size)? = none
  for at, c in characters.first_items(@longest_letter) {
    prefix.push_char(c)
    if @ranks.get(prefix) is some(rank) { found = (rank, at + 1) }
  }

  found
}

// Spellings sort as their keys do. A gap between words comes before every letter, and a character
// that isn't in the order comes after them all.
pub fn Alphabet.sort_key(self, spelling: Str) -> List<Int> {
  @spell(spelling).map(piece => match piece {
    :gap => 0
    :letter(rank) => rank
    :unknown(c) => @ranks.size + 1 + Int(c)
  })
}

// Items whose spellings sort alike keep their order.
pub fn Alphabet.sorted<T: Copy>(self, items: [T], spelling: fn(T) -> Text) -> List<T> {
  claim result.size == items.size
  claim every item in items {
    any kept in result { identical(kept, item) }
  }

  claim every kept in result {
    any item in items { identical(kept, item) }
  }

  claim every i in 1..result.size {
    @sort_key(spelling(result[i - 1])) <= @sort_key(spelling(result[i]))
  }

  rising_order(items.map(item => @sort_key(spelling(item)))).map(at => items[at])
}

// Returns the position of each key, from the lowest key to the highest.
fn rising_order(keys: [List<Int>]) -> List<Int> {
  claim result.size == keys.size and every at in 0..keys.size { result.has(at) }
  claim every i in 1..result.size { keys[result[i - 1]] <= keys[result[i]] }

  List.filled_by(keys.size, at => at).sorted_by(at => keys[at][..])
}

// Returns the first character that isn't in the order, as a capital if it was typed as one.
pub fn Alphabet.first_unknown(self, spelling: Str) -> Char? {
  for piece in @spell(spelling) {
    if piece is :unknown(c) {
      return spelling.chars.first_where(typed => unicode.fold_char(typed) == c) else c
    }
  }

  none
}
