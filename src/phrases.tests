table Word | text: Str {
  short    | "Ꭰ"
  long     | "ᎠᎹ"
  other    | "Ꮉ"
}

test "a search finds just the runs of whole words that were entered" (
  entered: List<List<Word>>,
  text: List<Word>,
) {
  var phrases = Phrases<Size>()
  for at, phrase in entered { phrases.put(phrase.map(word => word.text), at) }

  var expected = List<Match<Size>>()
  for start in 0..text.size {
    for end in start + 1..=text.size {
      if entered.find_last_where(phrase => phrase == text[start..end]) is some(value) {
        expected.push(Match { start, end, value })
      }
    }
  }

  expect phrases.matches(text.map(word => word.text)) == expected
}
