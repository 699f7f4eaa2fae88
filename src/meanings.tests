import ./samples { typed }
import ./setup
import ./word_list

const settings = "tag lx headword; tag ps note under lx; tag ge meaning under lx ps"
  + "; tag sub meaning under ge: Also; tag xv example under ge sub; tag ls lesson under lx ge"
  + "; tag fm form under lx ps ge sub xv; tag cf reference under lx"
  + "; tag el restricted meaning under lx; order Ꭰ Ꭱ Ꭲ Ꭳ Ꮉ"

fn meanings_of(word: Str, short: Str) -> List<Text> {
  declared = setup.read(typed(settings))
  entries = word_list.read(typed(short), declared)
  left_out = samples.reviewed(entries, declared).left_out
  of_words(Set.of([key(word)]), entries, left_out, declared.alphabet)[key(word)]
}

test "a headword has all of its entry's meanings, in any lesson or none, and only their own text" {
  expect meanings_of("Ꭰ", "lx Ꭰ; ge a; ls 5; xv Ꭰ; sub b; ge c; ls! 1; ps noun; ge d; lx Ꭱ; ge e")
    == ["a", "b", "c", "d"]
}

test "a form has its entry's meanings, or else just the nearest that it's beneath" {
  words = "lx Ꭰ; fm Ꭱ; ge a; fm Ꭲ; sub b; xv Ꭰ; fm Ꭳ; ge c; ps verb; fm Ꮉ; ge d"
  expect meanings_of(each("Ꭱ", "Ꮉ"), words) == ["a", "b", "c", "d"]
  expect meanings_of("Ꭲ", words) == ["a"] and meanings_of("Ꭳ", words) == ["b"]
}

test "several matches give their meanings in the order of the lines, and not of the entries" {
  expect meanings_of("Ꭱ", "lx Ꭲ; fm Ꭱ; ge a; lx Ꭱ; ge b; ge c; fm Ꭱ; lx Ꭰ; ge d; fm Ꭱ")
    == ["a", "b", "c", "d"]
}

test "an empty meaning is skipped, and so is an exact repeat, but nothing else" {
  expect meanings_of(
    "Ꭰ",
    "lx Ꭰ; ge á; ls 1; ge; sub Á; ge \u{200e}; lx Ꭰ; ge a\u{301}; ge á; ge á.",
  ) == ["á", "Á", "a\u{301}", "á."]
  expect meanings_of("Ꭱ", "lx Ꭰ; ge a; sub; fm Ꭱ") == []
}

test "a word is matched as it is for teaching" {
  expect meanings_of("ᎠᎹ", "lx {each("ꭰꮉ", "ᎠᎹ!", "Ꭰ\u{ad}Ꮉ")}; ge a") == ["a"]
  expect meanings_of("ᎠᎹ", "lx {each("Ꭰ\u{301}Ꮉ", "-ᎠᎹ", "Ꭰ'Ꮉ", "Ꭰ", "ᎠᎹᎢ")}; ge a") == []
}

test "a phrase, an example or a cross-reference gives no meaning to its words" {
  expect meanings_of("Ꭰ", "lx Ꭰ Ꭱ; fm Ꭱ, Ꭰ; fm Ꭰ Ꭰ; cf Ꭰ; ge a; xv Ꭰ; lx Ꭰ; ge b") == ["b"]
}

test "a meaning that's restricted, unclear or left out isn't given, nor any beneath it" {
  hidden = each(
    "ge! x; sub y",
    "el x",
    "ps! noun; ge x",
    "ge Ꮉ; sub y",
    "ps Ꮉ; ge x",
    "ge; ge; sub x",
    "lx! Ꭰ; ge x",
  )
  expect meanings_of("Ꭰ", "lx Ꭰ; ge a; xv Ꭰ; {hidden}; lx! Ꮉ; ge z") == ["a"]
}

test "a form that's restricted, unclear or left out gives none, nor one beneath such a line" {
  hidden = each("fm! Ꭱ", "sub! x; fm Ꭱ", "xv! Ꭰ; fm Ꭱ", "sub Ꮉ; fm Ꭱ", "xv Ꮉ; fm Ꭱ", "ge b; fm Ꭱ")
  expect meanings_of("Ꭱ", "lx Ꭰ; ge a; {hidden}; lx Ꭱ; ge c; lx! Ꮉ; ge z") == ["c"]
}

test "a restricted meaning changes neither whether nor where one with the same text is given" {
  expect meanings_of("Ꭰ", "lx Ꭰ; ge! b; ge a; ge b") == ["a", "b"]
}
