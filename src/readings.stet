// The ways that a text is read in the search for restricted words. An apostrophe may be a letter or
// punctuation, and may have been typed as any of four marks, so there's more than one.
import unicode
import ./alphabet { Alphabet, is_tone_mark, key, zero_width_space }

// A keyboard or a word processor may give any of these for another.
const apostrophe_marks: List<Char> = ['\'', '‘', '’', '\u{2bc}']

pub fn is_any_apostrophe(c: Char) -> Bool { apostrophe_marks.has(c) }

pub type Apostrophes =
  | as_typed    // Each mark is a different character, and a letter if it's ʼ or is in the order.
  | as_letters  // The four marks are one letter.
  | as_gaps     // The four marks are punctuation.

pub type Reading {
  apostrophes: Apostrophes,
  writers: Alphabet,
  alphabet: Alphabet,  // The writers', with the four marks if they're read as letters.
}

pub fn Reading.new(apostrophes: Apostrophes, writers: Alphabet) -> Reading {
  letters: List<Char> = if apostrophes == :as_letters { apostrophe_marks } else { [] }
  Reading { apostrophes, writers, alphabet: writers.with_characters(letters) }
}

// Whether this reading could find something in the text that the others don't.
pub fn Reading.is_worth_trying(self, text: Str) -> Bool {
  match @apostrophes {
    :as_typed => true
    // The text needs no apostrophe, since an unrestricted "ama’" doesn't pass for "ama" here.
    :as_letters => true
    // This is for an order with no apostrophe, so the other three marks are gaps as they're typed.
    :as_gaps => text.contains("\u{2bc}")
  }
}

// Whether the character is an apostrophe that any of the other three may stand for.
pub fn Reading.is_interchangeable(self, c: Char) -> Bool {
  @apostrophes == :as_letters and is_any_apostrophe(c)
}

// A placeholder such as ? is no word, even if the order has it as a letter.
pub fn Reading.is_placeholder(self, spelling: Str) -> Bool {
  match @apostrophes {
    :as_typed | :as_gaps => spelling.chars.all(is_space_or_punctuation)
    // Otherwise a lone apostrophe would be found in every word that has one.
    :as_letters => spelling.chars.all(
      c => is_space_or_punctuation(c) or is_any_apostrophe(c) or unicode.is_default_ignorable(c)
    )
  }
}

fn is_space_or_punctuation(c: Char) -> Bool { c.is_space() or unicode.is_punctuation_or_symbol(c) }

pub fn Reading.phrase_key(self, spelling: Str) -> Text { @alphabet.phrase_key(spelling) }

// Some of a text, from byte `start` up to `end`, inside which no word could end.
pub data Fragment {
  start: Size,
  end: Size,
  is_apart: Bool,  // If it isn't apart from the one before, a word may end between them or may not.
  is_tone_mark: Bool,
  // What it's compared by. Accents are kept apart from their letters, so that these can be joined.
  letters: Text = "",
}

// Splits text wherever a reader might take a word to end. A zero-width space may have been pasted
// into the middle of a word, a ? that's in the order may still be a question mark, and a backtick
// may be a quote.
pub fn Reading.fragments(self, text: Str) -> List<Fragment> {
  var fragments = List<Fragment>(), is_apart = true, is_ended = true
  for (start, c) in unicode.char_indices(text) {
    if @is_between_letters(c) {
      is_ended = true
      if c != zero_width_space { is_apart = true }
    } else if not unicode.is_default_ignorable(c) {
      is_punctuation = unicode.is_punctuation_or_symbol(c) or @is_interchangeable(c)
      if is_ended or is_punctuation {
        fragments.push(Fragment { start, end: start, is_apart, is_tone_mark: is_tone_mark(c) })
      }

      fragments[fragments.size - 1].end = start + c.utf8_size()
      is_apart = false
      is_ended = is_punctuation
    }
  }

  for edit fragment in fragments {
    fragment.letters = @letters_of(text[fragment.start..fragment.end])
  }

  fragments
}

fn Reading.letters_of(self, fragment: Str) -> Text {
  if fragment.chars.all(c => @is_interchangeable(c)) { "'" } else { unicode.nfd(key(fragment)) }
}

fn Reading.is_between_letters(self, c: Char) -> Bool {
  (@apostrophes == :as_gaps and is_any_apostrophe(c)) or @alphabet.is_between_letters(c)
}

// Like counting words, but a hyphen or an apostrophe that isn't a letter divides one, as in "ᎠᎹ's".
pub fn Reading.count_parts(self, text: Str) -> Size {
  unicode.split_where(text, c => @is_between_letters(c)).count(part => not key(part).is_empty())
}

// Whether the test holds of the text from `start` up to `end`, with the rest of any word that's cut
// at either side. The writers' own alphabet may take apostrophes around those words for quotes, so
// they're tried without those too.
pub fn Reading.any_whole_words(
  self,
  text: Str,
  start: Size,
  end: Size,
  holds: fn(Str) -> Bool,
) -> Bool {
  holds(widened(@alphabet, text, start, end))
    or (@apostrophes == :as_letters and holds(widened(@writers, text, start, end)))
}

fn widened(alphabet: Alphabet, text: Str, start: Size, end: Size) -> Str {
  (_, before) = unicode.split_suffix_where(text[..start], c => not alphabet.ends_word(c))
  (after, _) = unicode.split_prefix_where(text[end..], c => not alphabet.ends_word(c))
  (quotes_before, _) = unicode.split_prefix_where(before, c => alphabet.is_trimmed(c))
  (_, quotes_after) = unicode.split_suffix_where(after, c => alphabet.is_trimmed(c))
  text[start - before.size + quotes_before.size..end + after.size - quotes_after.size]
}
