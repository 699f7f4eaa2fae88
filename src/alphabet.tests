import random
import ./samples

fn alphabet_of(order: Str) -> Alphabet {
  var alphabet = Alphabet()
  for place in order.words() { alphabet.add(place.split('=').list()) }
  alphabet
}

fn sorted(order: Str, spellings: List<Text>) -> List<Text> {
  alphabet_of(order).sorted(spellings, spelling => spelling)
}

test "the writers' order wins over Unicode's" {
  expect sorted("Ꮉ Ꭶ Ꭰ", ["ᎠᎹ", "ᎦᎠ", "ᎠᎠ", "Ꭰ", "ᎹᎦ"]) == ["ᎹᎦ", "ᎦᎠ", "Ꭰ", "ᎠᎹ", "ᎠᎠ"]
}

test "the longest letter that fits is read" {
  expect sorted("a t la ta tla", ["tla", "ta", "tt", "la"]) == ["tt", "la", "ta", "tla"]
}

test "letters that share a place sort alike" {
  expect sorted("Ꭰ=a Ꭶ=ga Ꮉ=ma", ["ma", "ᎠᎹ", "aga", "Ꭶ"]) == ["aga", "ᎠᎹ", "Ꭶ", "ma"]
}

test "a space sorts first, and other punctuation doesn't count" {
  expect sorted("a b", ["ab", "a-a?", "a b", "-b"]) == ["a b", "a-a?", "ab", "-b"]
}

test "a character that isn't in the order sorts last, and can be found" {
  expect sorted("Ꮉ Ꭰ", ["DᎹ", "ᎠᎹ"]) == ["ᎠᎹ", "DᎹ"]
  expect alphabet_of("Ꮉ Ꭰ").first_unknown("ᎹD") == 'D'
  expect alphabet_of("Ꮉ Ꭰ").first_unknown("ᎠᎹ, Ꭰ-Ꮉ?") is none
}

test "characters that aren't in the order still keep like spellings together" {
  expect sorted("Ꭰ", ["Ꭰy", "Ꭰx", "Ꭰy"]) == ["Ꭰx", "Ꭰy", "Ꭰy"]
}

// None of these can be read as two others, or as part of one letter and part of the next.
const letters: List<Text> = ["Ꭰ", "Ᏽ", "tla", "t", "e\u{301}", "e", "ʔ", ":"]

type Spelling = List<List<u8>> where it.size > 0 and it.all(word => word.size > 0)

test "spellings sort letter by letter, in whatever order the letters are given" (
  seed: u64,
  spellings: List<Spelling>,
) {
  var order = copy letters, rng = random.new(seed)
  rng.shuffle(edit order)

  // A spelling is the positions of its letters in that order, word by word.
  positions = spellings.map(spelling => spelling.map(word => word.map(n => Int(n) % order.size)))
  typed = positions.map(spelling => spell_out(spelling, order))
  expect sorted(order.join(" "), typed)
    == positions.sorted().map(spelling => spell_out(spelling, order))
}

fn spell_out(spelling: [List<Int>], order: [Text]) -> Text {
  spelling.map(word => word.map(at => order[at]).join("")).join(" ")
}

test "every letter of the sample has its own place, however late in a spelling it comes" {
  rows =
    samples.settings.utf8_lossy().lines().filter_map(line => line.strip_prefix(`\order `)).join(" ")
  start = each("", "ᎠᎹᎠᎹᎠᎹᎠᎹ", "Ꭰ Ꮉ Ꭰ Ꮉ ")
  in_order = rows.words().map(letter => "{start}{letter}")
  expect in_order.size == 86
  expect samples.sample_setup().alphabet.sorted(in_order.reversed(), spelling => spelling)
    == in_order
}

test "a letter can't have two places" {
  expect alphabet_of("Ꭰ Ꮉ Ꭰ") fails RepeatedLetter { letter: "Ꭰ" }
  expect alphabet_of("Ꭰ=ꭰ Ꮉ").ranks.size == 2
}

test "capitals and the way that an accent was typed don't count, but accents do" {
  expect key("Ꭰꮉ") == key("ᎠᎹ") and key("A\u{301}ma") == key("áma")
  expect key("áma") != key("ama")
}

test "a mark of tone or length makes a different spelling" {
  spellings: List<Text> = [
    "ama",
    "a²ma",
    "a³ma",
    "a2ma",
    "àma",
    "a\u{323}ma",
    "a:ma",
    "aʔma",
    "a'ma",
  ]
  expect Set.of(spellings.map(spelling => key(spelling))).size == spellings.size
}

test "each of Unicode's modifier symbols is part of its word, and sorts as a character would" {
  ranges = unicode.category_ranges("Sk") else panic("that's a category")
  for range in ranges.chunks(2) {
    for code in range[0]..=range[1] {
      mark = Char.of(u32(code)) else panic("a category has only characters")
      spellings: List<Text> = ["Ꭰ", "ᎠᎹ", "Ꭰ{mark}", "Ꭰ{mark}Ꮉ", "Ꮉ", "{mark}Ꭰ"]
      expect alphabet_of("Ꭰ Ꮉ").words("“{spellings.join(", ")}”").map(word => "{word}") == spellings
      expect sorted("Ꭰ Ꮉ", spellings.reversed()) == spellings
      expect alphabet_of("Ꭰ Ꮉ").first_unknown("Ꭰ{mark}") is some(c) and key("{c}") == key("{mark}")
      expect alphabet_of("Ꭰ {mark}").first_unknown("Ꭰ{mark}") is none
    }
  }
}

test "a letter with an accent isn't read as the plain letter and something else" {
  expect alphabet_of("a m").first_unknown(each("áma", "a\u{301}ma")) == 'á'
}

test "words are split at spaces and punctuation" {
  expect alphabet_of("Ꭰ").words("“ᎣᏏᏲ,ᏩᏙ!” - 'a'ni' ga-du—Ꭰ\u{323}Ꮉ")
    == ["ᎣᏏᏲ", "ᏩᏙ", "a'ni", "ga-du", "Ꭰ\u{323}Ꮉ"]
}

test "punctuation that the writers use as a letter stays in its word" {
  expect alphabet_of("a a: '").words("a:ma: 'a'.") == ["a:ma:", "'a'"]
}

test "every word is a piece of the text, as it was typed" (text: Text) {
  expect alphabet_of("a '").words(text).all(word => not word.is_empty() and text.contains(word))
}

test "splitting a text into words loses none of its letters or accents" (text: Text) {
  typed = "Ꭰ\u{323} {text} a\u{301}"
  expect written_part(alphabet_of("a").words(typed).join("")) == written_part(typed)
}

fn written_part(text: Str) -> List<Char> {
  text.char_list().filter(
    c => not c.is_space()
      and not unicode.is_punctuation_or_symbol(c)
      and not unicode.is_default_ignorable(c)
  )
}

test "punctuation inside a spelling doesn't sort as a space" {
  expect sorted("Ꭰ Ꮉ Ᏹ", ["Ꭰ(Ᏹ)", "ᎠᎹ", "Ꭰ:Ᏹ", "Ꭰ, Ᏹ"]) == ["Ꭰ, Ᏹ", "ᎠᎹ", "Ꭰ(Ᏹ)", "Ꭰ:Ᏹ"]
}

test "punctuation that isn't in the order changes no spelling's place" (spelling: List<(u8, u8?)>) {
  marks: List<Text> = ["(", ")", ".", ",", "/", "=", "—", "?", "“", "-", "'"]
  pieces: List<Text> = ["Ꭰ", "Ᏽ", "tla", "e\u{301}", ":", " "]
  var plain = "", punctuated = ""
  for (piece, mark) in spelling {
    plain.add(pieces[Int(piece) % pieces.size])
    punctuated.add(pieces[Int(piece) % pieces.size])
    if mark is some(n) { punctuated.add(marks[Int(n) % marks.size]) }
  }

  alphabet = alphabet_of(letters.join(" "))
  expect alphabet.sort_key(punctuated) == alphabet.sort_key(plain)
}
