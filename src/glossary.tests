import ./samples { entries_of, typed }
import ./setup
import ./word_list

// Gives each glossary as its lesson and the text of its rows.
fn describe(entries: [Entry], left_out: [Int] = []) -> List<Text> {
  for_each_lesson(entries, Set.of(left_out)).map(glossary => {
    texts = glossary.articles.flat_map(article => article.rows.map(row => row.text))
    "{glossary.lesson}: {texts.join(" ")}"
  })
}

test "each meaning is in its own lessons, with the details of its entry" {
  entries = entries_of("lx Ꭱ; ph e; ge a; xv 1; ls 10; ge b; xv 2; ls 2, 10; lx Ꭰ; ls 2; ge c")
  expect describe(entries) == ["2: Ꭰ c Ꭱ e b 2", "10: Ꭱ e a 1 b 2"]
}

test "restricted fields, and all beneath them, are left out" {
  entries = entries_of(
    "lx! Ꭱ; ls 1; ge no; lx Ꭰ; ls 1; fm! no; ge! no; xv no; ge a; el no; xv! no; xe no; xv 1; xe! no"
  )
  expect describe(entries) == ["1: Ꭰ a 1"]
}

test "a lesson whose only meaning is restricted has no glossary" {
  expect describe(entries_of("lx Ꭰ; ph e; ge! no; ls 1; ge a; ls 2")) == ["2: Ꭰ e a"]
}

test "an unclear example is given to neither meaning" {
  expect describe(entries_of("lx Ꭰ; ls 1; ge a; ge b; xv no; xe no")) == ["1: Ꭰ a b"]
}

test "a line that a review left out takes its translation with it" {
  expect describe(entries_of("lx Ꭰ; ls 1; ge a; xv no; xe no; xv 1"), [4]) == ["1: Ꭰ a 1"]
}

test "empty fields are left out, and so is an entry with only those" {
  expect describe(entries_of("lx Ꭰ; ls 1; fm; ge a; xv; xe; lx Ꭱ; ls 1; ge; xv")) == ["1: Ꭰ a"]
}

test "a field that groups meanings is only shown with one of them" {
  declared = typed(
    "tag lx headword; tag ps note under lx; tag sn meaning under ps; tag de note under sn"
      + "; tag ls lesson under sn; order a"
  )
  words = typed("lx a; ps noun; sn; de x; ls 1; ps verb; sn; de y; ls 2; ps no; sn!; de no; ls 1")
  expect describe(word_list.read(words, setup.read(declared))) == ["1: a noun  x", "2: a verb  y"]
}
