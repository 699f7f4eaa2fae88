// Finds the words in a lesson's examples that haven't been taught yet. A word is known only if it's
// a headword or a form that the writers entered. No stem or ending is ever guessed.
import unicode
import ./alphabet { Alphabet }
import ./entries { Entry }
import ./glossary { Glossary, Row }
import ./lessons { Lesson }
import ./phrases { Phrases }
import ./restriction

// When a word is first taught.
pub type Introduction = in_lesson(Lesson) | in_no_lesson | not_entered

fn Introduction.is_before(self, other: Introduction) -> Bool {
  match self {
    :in_lesson(lesson) => not other.is_by(lesson)
    :in_no_lesson => other == :not_entered
    :not_entered => false
  }
}

fn Introduction.is_by(self, lesson: Lesson) -> Bool {
  self is :in_lesson(first) and first <= lesson
}

pub fn Introduction.describe(self) -> Text {
  match self {
    :in_lesson(lesson) => "taught in lesson {lesson}"
    :in_no_lesson => "not in any lesson"
    :not_entered => "not in the word list"
  }
}

// `word` is spelled as in the first example that has it, which is on `line`.
pub data Untaught { word: Text, line: Int, introduction: Introduction }

pub type Vocabulary { pub readonly alphabet: Alphabet, spellings: Phrases<Introduction> }

// A spelling is taught by the first glossary that shows it, so a restricted one never is.
pub fn Vocabulary.new(entries: [Entry], glossaries: [Glossary], alphabet: Alphabet) -> Vocabulary {
  claim identical(result.alphabet, alphabet)

  var vocabulary = Vocabulary { alphabet, spellings: Phrases() }
  for entry in entries {
    for at, standing in restriction.standings(entry) {
      field = entry.fields[at]
      if standing == :public and field.is_spelling() { vocabulary.enter(field.text, :in_no_lesson) }
    }
  }

  for glossary in glossaries {
    for article in glossary.articles {
      for row in article.rows {
        if row.role is :headword | :form { vocabulary.enter(row.text, :in_lesson(glossary.lesson)) }
      }
    }
  }

  vocabulary
}

fn Vocabulary.enter(edit self, spelling: Str, introduction: Introduction) {
  words = @alphabet.words(spelling)
  if introduction.is_before(@spellings.get(words) else :not_entered) {
    @spellings.put(words, introduction)
  }
}

// The word is one of those in an example that the glossary shows, and has that example's line.
pub spec fn is_from_example(glossary: Glossary, alphabet: Alphabet, untaught: Untaught) -> Bool {
  any article in glossary.articles {
    any row in article.rows {
      row.line == untaught.line
        and example_words(row, alphabet) is some(words)
        and any word in words { word == untaught.word }
    }
  }
}

fn example_words(row: Row, alphabet: Alphabet) -> List<Str>? {
  claim (result is none) == (row.role != :example)
  claim if result is some(words) { words == alphabet.words(row.text) }

  if row.role == :example { alphabet.words(row.text) } else { none }
}

// Lists each word once, in the writers' order. Numbers aren't words.
pub fn Vocabulary.untaught(self, glossary: Glossary) -> List<Untaught> {
  claim every untaught in result { is_from_example(glossary, @alphabet, untaught) }

  var found = Map<(Text, Introduction), Untaught>()
  for article in glossary.articles {
    invariant every _, untaught in found { is_from_example(glossary, @alphabet, untaught) }

    for row in article.rows {
      invariant every _, untaught in found { is_from_example(glossary, @alphabet, untaught) }

      words = example_words(row, @alphabet) else continue
      for at, introduction in @introductions(words) {
        invariant every _, untaught in found { is_from_example(glossary, @alphabet, untaught) }

        word = words[at]
        if not introduction.is_by(glossary.lesson) and word.chars.any(unicode.is_letter) {
          _ = found.get_or_insert((alphabet.key(word), introduction), Untaught {
            word,
            line: row.line,
            introduction,
          })
        }
      }
    }
  }

  @alphabet.sorted(found.values(), untaught => untaught.word)
}

// A word is introduced by the earliest spelling that covers it, which may be a longer phrase.
fn Vocabulary.introductions(self, words: [Str]) -> List<Introduction> {
  var earliest = List.filled(words.size, Introduction.not_entered)
  for phrase in @spellings.matches(words) {
    for edit introduction in earliest[phrase.start..phrase.end] {
      if phrase.value.is_before(introduction) { introduction = phrase.value }
    }
  }

  earliest
}
