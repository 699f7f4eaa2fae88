// Puts together what's handed out for each lesson.
import ./alphabet { Alphabet }
import ./editions { Edition }
import ./entries { Entry }
import ./glossary { Glossary, shows_only_cleared }
import ./vocabulary { Untaught, Vocabulary, is_from_example, misses_no_word }

pub data Handout {
  edition: Text?,  // Its name, or none for the full glossary.
  title: Text,
  glossary: Glossary,
  heading: Text,  // What's printed above the untaught words, if there are any.
  untaught: List<Untaught>,
}

// What's printed after an untaught word. It's in the program's words, so an edition has none.
pub fn Handout.remark(self, untaught: Untaught) -> Text {
  if @edition is none { " ({untaught.introduction.describe()})" } else { "" }
}

// `left_out` has the lines that a review kept back.
pub fn for_each_lesson(entries: [Entry], left_out: Set<Int>, alphabet: Alphabet) -> List<Handout> {
  claim every handout in result {
    shows_only_cleared(entries, left_out, handout.glossary.articles)
  }

  // Each lesson's glossary is handed out just as it was made.
  claim result.map(handout => handout.glossary) == glossary.for_each_lesson(entries, left_out)

  // What it lists as not taught yet comes only from the examples that it shows.
  claim every handout in result {
    every untaught in handout.untaught { is_from_example(handout.glossary, alphabet, untaught) }
  }

  // A word of those examples is only left off the list if it's been taught.
  claim every handout in result {
    misses_no_word(
      handout.untaught,
      glossary.for_each_lesson(entries, left_out),
      alphabet,
      handout.glossary,
    )
  }

  glossaries = glossary.for_each_lesson(entries, left_out)
  vocabulary = Vocabulary(entries, glossaries, alphabet)
  var handouts = List<Handout>()
  for each in take glossaries {
    handouts.push(Handout {
      edition: none,
      title: "Lesson {each.lesson}",
      heading: "Not taught yet",
      untaught: vocabulary.untaught(each),
      glossary: each,
    })
  }

  handouts
}

// The same for an edition, whose wording has to have been screened.
pub fn for_edition(
  entries: [Entry],
  left_out: Set<Int>,
  edition: Edition,
  alphabet: Alphabet,
) -> List<Handout> {
  glossaries = glossary.for_each_lesson(entries, left_out).map(full => full.abridged(edition))

  // An edition doesn't say whether an untaught word was entered, so this needs no entries.
  vocabulary = Vocabulary([], glossaries, alphabet)
  heading = edition.wording(:heading)
  var handouts = List<Handout>()
  for each in take glossaries {
    handouts.push(Handout {
      edition: edition.name,
      title: title_in(edition, each.lesson),
      heading: heading else "",
      untaught: if heading is none { [] } else { vocabulary.untaught_once(each) },
      glossary: each,
    })
  }

  handouts
}

fn title_in(edition: Edition, lesson: Int) -> Text {
  if edition.wording(:title) is some(wording) { "{wording} {lesson}" } else { "{lesson}" }
}
