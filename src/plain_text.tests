import ./drafts { Draft }
import ./entries { Entry }
import ./handouts
import ./samples { dictionary_of, typed }

test "the translation of an empty example isn't printed as that of the example before" {
  words = typed("lx Ꭰ; ls 1; ge a; xv Ꭰ; xe first; xv; xe second")
  expect handouts.in_full(dictionary_of(samples.settings, words)).map(glossary_text)
    == ["Lesson 1\n========\n\nᎠ\n  • a\n    Ꭰ\n      first\n    —\n      second\n"]
}

// The texts from the headword down to the field, as they were grouped.
fn grouped_path(entry: Entry, at: Size) -> List<Text> {
  field = entry.fields[at]
  above: List<Text> = if field.place is :under(parent) { grouped_path(entry, parent) } else { [] }
  above + [field.text]
}

// The same for each line of a glossary, as a reader would tell from how far it's indented.
fn printed_paths(printed: Str) -> List<List<Text>> {
  var paths = List<List<Text>>(), path = List<Text>()
  for line in printed.cut_text("\nNot taught yet").0.lines()[2..] {
    if line.is_empty() { continue }

    content = line.trim_start()
    path.truncate((line.size - content.size) / 2)
    (first, after_label) = content.trim_prefix("•").trim_prefix("—").cut(':')
    path.push((after_label else first).trim())
    paths.push(path)
  }

  paths
}

test "each field is printed under the fields that it's grouped under, and no others" (seed: u64) {
  for offset in 0..13 {
    draft = Draft(seed +% u64(offset))
    dictionary = dictionary_of(draft.settings(), draft.word_list())
    for handout in handouts.in_full(dictionary) {
      grouped = handout.glossary.articles.flat_map(article => {
        article.rows.map(row => grouped_path(dictionary.entries[article.entry], row.at))
      })

      expect printed_paths(glossary_text(handout)).filter(path => path.last() != "")
        == grouped.filter(path => path.last() != "")
    }
  }
}
