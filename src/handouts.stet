// Puts together what's handed out for each lesson.
import ./alphabet { key }
import ./dictionary { Dictionary }
import ./editions { Edition }
import ./glossary { Glossary, Row, shows_only_cleared }
import ./meanings { are_meanings_of, is_no_secret }
import ./vocabulary { Untaught, Vocabulary, is_from_example, misses_no_word, repeats_no_word }

pub data Handout {
  edition: Text?,  // Its name, or none for the full glossary.
  title: Text,
  glossary: Glossary,
  labels: Map<Text, Text> = Map(),  // by their tags' names
  heading: Text,                    // What's printed above the untaught words, if there are any.
  untaught: List<Untaught>,
  meanings: Map<Text, List<Text>> = Map(),  // Those of the untaught words, by their keys.
}

// What's printed on a row's line, after any bullet. Either may be empty.
pub data RowContent { label: Str, text: Str }

// An empty field is only in a glossary for the sake of those beneath it. It still takes a line, or
// they'd seem to be under the field before. That line has no label, and is a dash unless it has a
// meaning's bullet.
pub fn Handout.content(self, row: Row) -> RowContent {
  if row.text.is_empty() {
    return RowContent { label: "", text: if row.role == :meaning { "" } else { "—" } }
  }

  RowContent { label: @labels.get(row.tag) else "", text: row.text }
}

// What's printed after an untaught word. It's in the program's words, so an edition has none.
pub fn Handout.remark(self, untaught: Untaught) -> Text {
  if @edition is none { " ({untaught.introduction.describe()})" } else { "" }
}

// What's printed after the remark: the word's meanings, if it has any to give.
pub fn Handout.gloss(self, untaught: Untaught) -> Text {
  texts = @meanings.get(key(untaught.word)) else return ""
  if texts.is_empty() { "" } else { ": {texts.join("; ")}" }
}

// The full glossaries, and then each edition's.
pub fn to_publish(dictionary: Dictionary) -> List<Handout> {
  var all = in_full(dictionary)
  for edition in dictionary.editions { all.append(for_edition(dictionary, edition)) }
  all
}

// The full glossaries, with no labels, and no meanings for their untaught words.
pub fn for_each_lesson(dictionary: Dictionary) -> List<Handout> {
  claim every handout in result {
    shows_only_cleared(dictionary.entries, dictionary.left_out, handout.glossary.articles)
  }

  // Each lesson's glossary is handed out just as it was made.
  claim result.map(handout => handout.glossary)
    == glossary.for_each_lesson(dictionary.entries, dictionary.left_out)

  // What it lists as not taught yet comes only from the examples that it shows.
  claim every handout in result {
    every untaught in handout.untaught {
      is_from_example(handout.glossary, dictionary.alphabet, untaught)
    }
  }

  // A word of those examples is only left off the list if it's been taught.
  claim every handout in result {
    misses_no_word(
      handout.untaught,
      glossary.for_each_lesson(dictionary.entries, dictionary.left_out),
      dictionary.alphabet,
      handout.glossary,
    )
  }

  glossaries = glossary.for_each_lesson(dictionary.entries, dictionary.left_out)
  vocabulary = Vocabulary(dictionary.entries, glossaries, dictionary.alphabet)
  var handouts = List<Handout>()
  for each in take glossaries {
    handouts.push(Handout {
      edition: none,
      title: "Lesson {each.lesson}",
      heading: "Not taught yet",
      untaught: vocabulary.untaught(each),
      glossary: each,
    })
  }

  handouts
}

// The full glossaries as they're printed and published, with their labels and meanings.
pub fn in_full(dictionary: Dictionary) -> List<Handout> {
  // Giving labels and meanings changes nothing else, so each list has the same words, remarks and
  // order.
  claim result.size == for_each_lesson(dictionary).size
  claim every i, plain in for_each_lesson(dictionary) {
    identical(result[i], Handout {
      ..plain,
      labels: dictionary.labels,
      meanings: result[i].meanings,
    })
  }

  // Each untaught word has all the meanings that were entered for it, and no others.
  claim every handout in result {
    every untaught in handout.untaught {
      handout.meanings.get(key(untaught.word)) is some(texts)
        and are_meanings_of(
          dictionary.entries,
          dictionary.left_out,
          dictionary.alphabet,
          texts,
          key(untaught.word),
        )
    }
  }

  // No meaning gives away what the writers restricted, or what a review kept back.
  claim every handout in result {
    every _, texts in handout.meanings {
      every text in texts { is_no_secret(dictionary.entries, dictionary.left_out, text) }
    }
  }

  Dictionary { entries, left_out, labels, alphabet, .. } = dictionary
  handouts = for_each_lesson(dictionary)
  found = meanings.of_words(untaught_keys(handouts), entries, left_out, alphabet)
  var glossed = List<Handout>()
  for handout in take handouts {
    glossed.push(Handout { ..handout.with_meanings_from(found), labels })
  }

  glossed
}

fn untaught_keys(handouts: [Handout]) -> Set<Text> {
  claim every handout in handouts {
    every untaught in handout.untaught { result.has(key(untaught.word)) }
  }

  Set.of(handouts.flat_map(handout => handout.untaught.map(untaught => key(untaught.word))))
}

fn Handout.with_meanings_from(take self, found: Map<Text, List<Text>>) -> Handout {
  claim identical(result, Handout { ..self, meanings: result.meanings })
  claim every untaught in @untaught { result.meanings.has(key(untaught.word)) }
  claim every word_key, texts in result.meanings { found.get(word_key) == texts }

  keys = @untaught.map(untaught => key(untaught.word))
  Handout { ..self, meanings: Map.of(keys, word_key => (word_key, found[word_key])) }
}

// The glossaries of one of the dictionary's editions.
pub fn for_edition(dictionary: Dictionary, edition: Edition) -> List<Handout> {
  // Only these have had their wording screened.
  proved require any screened in dictionary.editions { identical(screened, edition) }
  claim result.map(handout => handout.glossary)
    == glossary.for_edition(dictionary.entries, dictionary.left_out, edition)

  // Its only labels are its own.
  claim every handout in result {
    every tag: Text {
      handout.labels.get(tag) == edition.wordings.get(:label(tag))?.text
    }
  }

  // Its untaught words come only from the examples that it shows, and each is listed once.
  claim every handout in result {
    repeats_no_word(handout.untaught) and every untaught in handout.untaught {
      is_from_example(handout.glossary, dictionary.alphabet, untaught)
    }
  }

  // With no heading there's no list. With one, a word is only left off if this edition taught it.
  claim edition.wordings.has(:heading) or every handout in result { handout.untaught.is_empty() }
  claim if edition.wordings.has(:heading) {
    every handout in result {
      misses_no_word(
        handout.untaught,
        glossary.for_edition(dictionary.entries, dictionary.left_out, edition),
        dictionary.alphabet,
        handout.glossary,
      )
    }
  }

  glossaries = glossary.for_edition(dictionary.entries, dictionary.left_out, edition)

  // An edition doesn't say whether an untaught word was entered, so this needs no entries.
  vocabulary = Vocabulary([], glossaries, dictionary.alphabet)
  var handouts = List<Handout>()
  for each in take glossaries { handouts.push(handout_in(edition, each, vocabulary)) }

  handouts
}

fn handout_in(edition: Edition, take glossary: Glossary, vocabulary: Vocabulary) -> Handout {
  claim if edition.wordings.has(:heading) {
    misses_no_word(result.untaught, vocabulary.glossaries, vocabulary.alphabet, result.glossary)
  }

  title = title_in(edition, glossary.lesson)
  labels = edition.labels()
  heading = edition.wording(:heading) else return Handout {
    edition: edition.name,
    title,
    glossary,
    labels,
    heading: "",
    untaught: [],
  }

  untaught = vocabulary.untaught_once(glossary)
  Handout { edition: edition.name, title, glossary, labels, heading, untaught }
}

fn title_in(edition: Edition, lesson: Int) -> Text {
  if edition.wording(:title) is some(wording) { "{wording} {lesson}" } else { "{lesson}" }
}
