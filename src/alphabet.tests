fn alphabet_of(order: Str) -> Alphabet {
  var alphabet = Alphabet()
  for place in order.words() { alphabet.add(place.split('=').list()) }
  alphabet
}

fn sorted(order: Str, spellings: List<Text>) -> List<Text> {
  alphabet_of(order).sorted(spellings, spelling => spelling)
}

test "the writers' order wins over Unicode's" {
  expect sorted("Ꮉ Ꭶ Ꭰ", ["ᎠᎹ", "ᎦᎠ", "ᎠᎠ", "Ꭰ", "ᎹᎦ"]) == ["ᎹᎦ", "ᎦᎠ", "Ꭰ", "ᎠᎹ", "ᎠᎠ"]
}

test "the longest letter that fits is read" {
  expect sorted("a t la ta tla", ["tla", "ta", "tt", "la"]) == ["tt", "la", "ta", "tla"]
}

test "letters that share a place sort alike" {
  expect sorted("Ꭰ=a Ꭶ=ga Ꮉ=ma", ["ma", "ᎠᎹ", "aga", "Ꭶ"]) == ["aga", "ᎠᎹ", "Ꭶ", "ma"]
}

test "a space sorts first, and other punctuation doesn't count" {
  expect sorted("a b", ["ab", "a-a?", "a b", "-b"]) == ["a b", "a-a?", "ab", "-b"]
}

test "a character that isn't in the order sorts last, and can be found" {
  expect sorted("Ꮉ Ꭰ", ["DᎹ", "ᎠᎹ"]) == ["ᎠᎹ", "DᎹ"]
  expect alphabet_of("Ꮉ Ꭰ").first_unknown("ᎹD") == 'D'
  expect alphabet_of("Ꮉ Ꭰ").first_unknown("ᎠᎹ, Ꭰ-Ꮉ?") is none
}

test "a letter can't have two places" {
  expect alphabet_of("Ꭰ Ꮉ Ꭰ") fails RepeatedLetter { letter: "Ꭰ" }
  expect alphabet_of("Ꭰ=ꭰ Ꮉ").ranks.size == 2
}

test "capitals and the way that an accent was typed don't count, but accents do" {
  expect key("Ꭰꮉ") == key("ᎠᎹ") and key("A\u{301}ma") == key("áma")
  expect key("áma") != key("ama")
}

test "words are split at spaces and punctuation" {
  expect alphabet_of("Ꭰ").words("“ᎣᏏᏲ,ᏩᏙ!” - 'a'ni' ga-du—Ꭰ\u{323}Ꮉ")
    == ["ᎣᏏᏲ", "ᏩᏙ", "a'ni", "ga-du", "Ꭰ\u{323}Ꮉ"]
}

test "punctuation that the writers use as a letter stays in its word" {
  expect alphabet_of("a a: '").words("a:ma: 'a'.") == ["a:ma:", "'a'"]
}

test "every word is a piece of the text, as it was typed" (text: Text) {
  expect alphabet_of("a '").words(text).all(word => not word.is_empty() and text.contains(word))
}
