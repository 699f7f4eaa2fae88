import ./samples { typed }
import ./setup
import ./word_list

fn screen_with(settings: Str, words: Str) -> Screened {
  declared = setup.read(concat([samples.settings, typed(settings)]))
  screen(declared, Secrets(word_list.read(typed(words), declared), declared.alphabet))
}

test "only the wording that uses a restricted word is dropped, and it's flagged in line order" {
  settings = "edition a xv; edition b; label b fm Ꭱ Ꭰ; title a Ꭰ; heading a Ꭱ; heading b ꭰ."
  found = screen_with(settings, "lx Ꭱ; ge a; lx! Ꭰ; ge b")
  expect found.editions.map(edition => edition.wordings.keys()) == [[:heading], []]
  expect found.editions.map(edition => edition.tags.keys()) == [["xv"], []]
  expect found.flags.map(flag => "{flag.line}: {flag.message}") == [
    `29: \label uses the restricted word on line 3 of the word list; reword it`,
    `30: \title uses the restricted word on line 3 of the word list; reword it`,
    `32: \heading uses the restricted word on line 3 of the word list; reword it`,
  ]
}

test "wording is held back just when the same text in the word list is" {
  words = "lx! ᏅᏓ; fm Ꭲ Ꭳ; fm a'ma; ge a; lx -ᏅᏓ-; ge b; lx! Ꭱ; ge c; lx Ꭱ; ge d"
  (text, is_held_back) = each(
    ("ᏅᏓ", true),
    ("Ꭰ “Ꮕ\u{200b}ꮣ”", true),
    ("Ꭲ, Ꭳ", true),
    ("A’ma", true),
    ("Ꭳ Ꭲ", false),
    ("-ᏅᏓ-", false),
    ("ᏅᏓᎢ", false),
    ("Ꭱ", false),
  )
  entries = samples.entries_of("{words}; nt {text}")
  expect samples.reviewed(entries, samples.sample_setup()).left_out.has(11) == is_held_back

  found = screen_with("edition a; {each("title a", "heading a", "label a nt")} {text}", words)
  expect found.editions[0].wordings.is_empty() == is_held_back
  expect found.flags.size == if is_held_back { 1 } else { 0 }

  tagged = screen_with("tag st form under lx: {text}", words)
  expect tagged.labels["st"] == if is_held_back { "Form" } else { text }
  expect tagged.flags.size == found.flags.size
}

test "a tag's label may be left out, or may be given as nothing" {
  found = screen_with("tag a reference under lx; tag b reference under lx:", "lx! Ꭰ; ge a")
  expect found.labels["a"] == "See also" and found.labels["b"] == "" and found.flags == []
}
