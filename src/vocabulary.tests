import ./samples { entries_of, sample_setup }

// Lists the untaught words of the first lesson that has a glossary.
fn untaught_in(short: Str) -> List<Text> {
  entries = entries_of(short)
  glossaries = glossary.for_each_lesson(entries, Set())
  Vocabulary(entries, glossaries, sample_setup().alphabet)
    .untaught(glossaries[0])
    .map(untaught => "{untaught.word}: {untaught.introduction.describe()}")
}

test "each word says when it's taught, once, in the writers' order and as it was typed" {
  expect untaught_in("lx Ꭰ; ls 2; ge a; xv Ꭳ, Ꭲ ꭱ Ꭰ 12 Ꭱ!; xe Ꭴ; lx Ꭱ; ls 10, 3; ge b; lx Ꭲ; ge c")
    == ["ꭱ: taught in lesson 3", "Ꭲ: not in any lesson", "Ꭳ: not in the word list"]
}

test "a word from an earlier lesson stays taught" {
  entries = entries_of("lx Ꭰ; ls 1; ge a; lx Ꭱ; ls 2; ge b; xv Ꭰ Ꭱ")
  glossaries = glossary.for_each_lesson(entries, Set())
  expect Vocabulary(entries, glossaries, sample_setup().alphabet).untaught(glossaries[1]) == []
}

test "only an entered form counts, and not a word that contains it or is part of it" {
  expect untaught_in("lx ᎠᎹ; ls 1; fm ᎠᎹᏱ; fm -Ᏹ; ge a; xv ᎠᎹᏱ ᎠᎹᏯ Ꭰ Ᏹ")
    == ["Ꭰ: not in the word list", "ᎠᎹᏯ: not in the word list", "Ᏹ: not in the word list"]
}

test "a word with a tone mark, a hyphen or an apostrophe isn't taught by the plain one" {
  word = each("Ꭰ²Ꮉ", "Ꭰ2Ꮉ", "Ꭰ\u{301}Ꮉ", "ᎠᎹ\u{301}", "Ꭰ-Ꮉ", "Ꭰ'Ꮉ")
  expect untaught_in("lx ᎠᎹ; ls 1; ge a; xv ᎠᎹ {word}") == ["{word}: not in the word list"]
}

test "a form under a meaning is taught with that meaning" {
  expect untaught_in("lx Ꭰ; ge a; xv Ꭱ; ls 1; ge b; fm Ꭱ; ls 2") == ["Ꭱ: taught in lesson 2"]
}

test "a phrase teaches its words only where they're together" {
  expect untaught_in("lx Ꭰ Ꭱ; ls 1; ge a; xv Ꭰ Ꭱ.") == []
  expect untaught_in("lx Ꭰ Ꭱ; ls 1; ge a; xv Ꭰ Ꭱ Ꭰ") == ["Ꭰ: not in the word list"]
}

test "a restricted meaning teaches nothing, and a restricted example adds nothing" {
  expect untaught_in("lx Ꭰ; ls 1; ge a; xv Ꭱ; xv! Ꭲ; lx Ꭱ; ls 1; ge! b") == ["Ꭱ: not in any lesson"]
}

test "the list doesn't let on that a restricted word was entered" {
  expect untaught_in("lx Ꭰ; ls 1; ge a; xv Ꭱ; lx! Ꭱ; ls 1; ge b") == ["Ꭱ: not in the word list"]
}
