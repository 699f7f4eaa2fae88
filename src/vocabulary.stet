// Finds the words in a lesson's examples that haven't been taught yet. A word is known only if it's
// a headword or a form that the writers entered. No stem or ending is ever guessed.
part vocabulary_rules, proofs/vocabulary

import unicode
import ./alphabet { Alphabet, key, keys_of }
import ./entries { Entry }
import ./glossary { Glossary, Row }
import ./lessons { Lesson }
import ./phrases { Phrases }
import ./restriction

// When a word is first taught.
pub type Introduction = in_lesson(Lesson) | in_no_lesson | not_entered

fn Introduction.is_before(self, other: Introduction) -> Bool {
  match self {
    :in_lesson(lesson) => not other.is_by(lesson)
    :in_no_lesson => other == :not_entered
    :not_entered => false
  }
}

fn Introduction.is_by(self, lesson: Lesson) -> Bool {
  self is :in_lesson(first) and first <= lesson
}

pub fn Introduction.describe(self) -> Text {
  match self {
    :in_lesson(lesson) => "taught in lesson {lesson}"
    :in_no_lesson => "not in any lesson"
    :not_entered => "not in the word list"
  }
}

// `word` is spelled as in the first example that has it, which is on `line`.
pub data Untaught { word: Text, line: Int, introduction: Introduction }

pub type Vocabulary {
  pub readonly alphabet: Alphabet,
  pub readonly glossaries: ProofOnly<List<Glossary>>,  // those that it was made from
  spellings: Phrases<Introduction>,
}
  claim every keys, introduction in @spellings.values {
    if introduction is :in_lesson(lesson) { is_shown_by(@glossaries, @alphabet, lesson, keys) }
  }

// A spelling is taught by the first glossary that shows it, so a restricted one never is.
pub fn Vocabulary.new(entries: [Entry], glossaries: [Glossary], alphabet: Alphabet) -> Vocabulary {
  claim identical(result.alphabet, alphabet) and identical(result.glossaries, glossaries)

  var vocabulary = Vocabulary { alphabet, glossaries: proof_only(glossaries), spellings: Phrases() }
  for entry in entries {
    for at, standing in restriction.standings(entry) {
      field = entry.fields[at]
      if standing == :public and field.is_spelling() {
        vocabulary.enter(keys_of(alphabet.words(field.text)), :in_no_lesson)
      }
    }
  }

  for glossary in glossaries {
    for article in glossary.articles {
      for row in article.rows {
        if spelling_keys(row, alphabet) is some(keys) {
          vocabulary.enter(keys, :in_lesson(glossary.lesson))
        }
      }
    }
  }

  vocabulary
}

fn spelling_keys(row: Row, alphabet: Alphabet) -> List<Text>? {
  claim (result is none) == (row.role is not :headword | :form)
  claim if result is some(keys) { keys == keys_of(alphabet.words(row.text)) }

  if row.role is :headword | :form { keys_of(alphabet.words(row.text)) } else { none }
}

fn Vocabulary.enter(edit self, keys: [Text], introduction: Introduction) {
  proved require if introduction is :in_lesson(lesson) {
    is_shown_by(@glossaries, @alphabet, lesson, keys)
  }

  if introduction.is_before(@spellings.get(keys) else :not_entered) {
    @spellings.put(keys, introduction)
  }
}

fn example_words(row: Row, alphabet: Alphabet) -> List<Str>? {
  claim (result is none) == (row.role != :example)
  claim if result is some(words) { words == alphabet.words(row.text) }

  if row.role == :example { alphabet.words(row.text) } else { none }
}

// Numbers aren't words, so they aren't listed.
fn listing_key(word: Str) -> Text? {
  if word.chars.any(unicode.is_letter) { key(word) } else { none }
}

type Listing = Map<(Text, Introduction), Untaught>

// Lists each word once for each of its introductions, in the writers' order.
pub fn Vocabulary.untaught(self, glossary: Glossary) -> List<Untaught> {
  claim every untaught in result { is_from_example(glossary, @alphabet, untaught) }
  claim misses_no_word(result, @glossaries, @alphabet, glossary)

  var found = Map<(Text, Introduction), Untaught>()
  for done, article in glossary.articles {
    invariant every earlier in glossary.articles[..done] {
      every row in earlier.rows { @accounts_for(found, row, glossary.lesson) }
    }

    spec before = found
    for at, row in article.rows {
      invariant is_sound(found, glossary, @alphabet) and every slot, _ in before { found.has(slot) }
      invariant every earlier in article.rows[..at] {
        @accounts_for(found, earlier, glossary.lesson)
      }

      @list_words(row, glossary.lesson, edit found)
    }
  }

  listed = @alphabet.sorted(found.values(), untaught => untaught.word)

  listed
}

// A word can have two introductions, if it's also used in a phrase. This keeps only the first, for
// a list that doesn't say them.
pub fn Vocabulary.untaught_once(self, glossary: Glossary) -> List<Untaught> {
  claim every untaught in result { is_from_example(glossary, @alphabet, untaught) }
  claim misses_no_word(result, @glossaries, @alphabet, glossary)
  claim repeats_no_word(result)

  var listed = List<Untaught>(), seen = Set<Text?>()
  all = @untaught(glossary)
  for done, untaught in all {
    invariant repeats_no_word(listed) and every kept in listed { seen.has(listing_key(kept.word)) }
    invariant every each in seen {
      any kept in listed { listing_key(kept.word) == each }
    }

    invariant every earlier in all[..done] { seen.has(listing_key(earlier.word)) }

    word_key = listing_key(untaught.word)
    if not seen.has(word_key) {
      seen.add(word_key)
      listed.push(untaught)
    }
  }

  listed
}

fn Vocabulary.list_words(self, row: Row, lesson: Lesson, edit found: Listing) {
  claim @accounts_for(found, row, lesson) and every slot, _ in old found { found.has(slot) }
  claim every slot, untaught in found {
    (old found).get(slot) == untaught
      or (untaught.line == row.line
        and listing_key(untaught.word) == slot.0
        and example_words(row, @alphabet) is some(words)
        and any word in words { word == untaught.word })
  }

  words = example_words(row, @alphabet) else return
  keys = keys_of(words)
  for at, introduction in @introductions(keys) {
    invariant every i, word in words[..at] { @knows(keys, i, lesson) or has_word(found, word) }

    word = words[at]
    if not introduction.is_by(lesson) and listing_key(word) is some(word_key) {
      _ = found.get_or_insert((word_key, introduction), Untaught {
        word,
        line: row.line,
        introduction,
      })
    }
  }
}

// A word is introduced by the earliest spelling that covers it, which may be a longer phrase.
fn Vocabulary.introductions(self, keys: [Text]) -> List<Introduction> {
  claim result.size == keys.size
  claim every at, introduction in result {
    introduction == :not_entered or @covers(keys, at, introduction)
  }

  var earliest = List.filled(keys.size, Introduction.not_entered)
  for phrase in @spellings.matches(keys) {
    for edit introduction in earliest[phrase.start..phrase.end] {
      if phrase.value.is_before(introduction) { introduction = phrase.value }
    }
  }

  earliest
}
