// Puts together what's handed out for each lesson.
import ./alphabet { Alphabet }
import ./editions { Edition }
import ./entries { Entry }
import ./glossary { Glossary, shows_only_cleared }
import ./vocabulary { Untaught, Vocabulary, is_from_example, misses_no_word }

pub data Handout { title: Text, glossary: Glossary, untaught: List<Untaught> }

// `left_out` has the lines that a review kept back.
pub fn for_each_lesson(entries: [Entry], left_out: Set<Int>, alphabet: Alphabet) -> List<Handout> {
  claim every handout in result {
    shows_only_cleared(entries, left_out, handout.glossary.articles)
  }

  // Each lesson's glossary is handed out just as it was made.
  claim result.map(handout => handout.glossary) == glossary.for_each_lesson(entries, left_out)

  // What it lists as not taught yet comes only from the examples that it shows.
  claim every handout in result {
    every untaught in handout.untaught { is_from_example(handout.glossary, alphabet, untaught) }
  }

  // A word of those examples is only left off the list if it's been taught.
  claim every handout in result {
    misses_no_word(
      handout.untaught,
      glossary.for_each_lesson(entries, left_out),
      alphabet,
      handout.glossary,
    )
  }

  glossaries = glossary.for_each_lesson(entries, left_out)
  vocabulary = Vocabulary(entries, glossaries, alphabet)
  var handouts = List<Handout>()
  for each in take glossaries {
    handouts.push(Handout {
      title: "Lesson {each.lesson}",
      untaught: vocabulary.untaught(each),
      glossary: each,
    })
  }

  handouts
}

// The same for an edition, whose wording has to have been screened.
pub fn for_edition(entries: [Entry], left_out: Set<Int>, edition: Edition) -> List<Handout> {
  glossaries = glossary.for_each_lesson(entries, left_out).map(full => full.abridged(edition))
  var handouts = List<Handout>()
  for each in take glossaries {
    handouts.push(Handout { title: title_in(edition, each.lesson), untaught: [], glossary: each })
  }

  handouts
}

fn title_in(edition: Edition, lesson: Int) -> Text {
  if edition.wording(:title) is some(wording) { "{wording} {lesson}" } else { "{lesson}" }
}
