// The terms that the claims about untaught words are proved with.
part of vocabulary

spec fn Vocabulary.covers(self, keys: [Text], at: Int, introduction: Introduction) -> Bool {
  any start in 0..=at {
    any end in at + 1..=keys.size { @spellings.values.get(keys[start..end]) == introduction }
  }
}

spec fn has_word(found: Listing, word: Str) -> Bool {
  listing_key(word) is not some(word_key) or any slot, _ in found { slot.0 == word_key }
}

spec fn Vocabulary.knows(self, keys: [Text], at: Int, lesson: Lesson) -> Bool {
  any first: Lesson { first <= lesson and @covers(keys, at, :in_lesson(first)) }
}

spec fn Vocabulary.accounts_for(self, found: Listing, row: Row, lesson: Lesson) -> Bool {
  example_words(row, @alphabet) is not some(words)
    or example_keys(row, @alphabet) is not some(keys)
    or every at, word in words { @knows(keys, at, lesson) or has_word(found, word) }
}

spec fn is_sound(found: Listing, glossary: Glossary, alphabet: Alphabet) -> Bool {
  every slot, untaught in found {
    is_from_example(glossary, alphabet, untaught) and listing_key(untaught.word) == slot.0
  }
}
