// What a list of untaught words may have, and what it has to. The claims use these terms.
part of vocabulary

// The word is one of those in an example that the glossary shows, and has that example's line.
pub spec fn is_from_example(glossary: Glossary, alphabet: Alphabet, untaught: Untaught) -> Bool {
  any article in glossary.articles {
    any row in article.rows {
      row.line == untaught.line
        and example_words(row, alphabet) is some(words)
        and any word in words { word == untaught.word }
    }
  }
}

// The glossary of this lesson, or of an earlier one, shows a headword or a form with just these
// words.
spec fn is_shown_by(
  glossaries: [Glossary],
  alphabet: Alphabet,
  lesson: Lesson,
  keys: [Text],
) -> Bool {
  any glossary in glossaries {
    glossary.lesson <= lesson and any article in glossary.articles {
      any row in article.rows {
        spelling_keys(row, alphabet) is some(shown) and shown == keys
      }
    }
  }
}

// The word at `at` is a spelling that's been shown by this lesson, or stands in a phrase that has.
spec fn is_taught(
  glossaries: [Glossary],
  alphabet: Alphabet,
  lesson: Lesson,
  keys: [Text],
  at: Int,
) -> Bool {
  any start in 0..=at {
    any end in at + 1..=keys.size { is_shown_by(glossaries, alphabet, lesson, keys[start..end]) }
  }
}

spec fn is_listed(listed: [Untaught], word: Str) -> Bool {
  listing_key(word) is not some(word_key)
    or any untaught in listed { listing_key(untaught.word) == word_key }
}

// Each word of each example in the glossary has been taught, or is listed, unless it's a number.
pub spec fn misses_no_word(
  listed: [Untaught],
  glossaries: [Glossary],
  alphabet: Alphabet,
  glossary: Glossary,
) -> Bool {
  every article in glossary.articles {
    every row in article.rows {
      if example_words(row, alphabet) is some(words) and example_keys(row, alphabet) is some(keys) {
        every at, word in words {
          is_taught(glossaries, alphabet, glossary.lesson, keys, at) or is_listed(listed, word)
        }
      }
    }
  }
}

fn example_keys(row: Row, alphabet: Alphabet) -> List<Text>? {
  keys_of(try example_words(row, alphabet))
}

pub spec fn repeats_no_word(listed: [Untaught]) -> Bool {
  every i in 0..listed.size {
    every j in 0..i { listing_key(listed[j].word) != listing_key(listed[i].word) }
  }
}
