// Chooses what each lesson's glossary shows. Whatever prints a glossary gets only these rows.
part abridging, glossary_rules, proofs/glossary

import ./editions { Edition }
import ./entries { Entry, Field }
import ./lessons { Lesson, is_taught_in }
import ./restriction { is_cleared, is_within }
import ./tags { Role }

// One field, whose position in its entry is `at`. Each row comes before those that are under it.
pub data Row { at: Size, line: Int, depth: Size, tag: Text, role: Role, text: Text }

// The part of one entry that's in one lesson. `entry` is a position in the word list.
pub type Article { pub readonly entry: Size, pub readonly rows: List<Row> }

pub type Glossary { pub readonly lesson: Lesson, pub readonly articles: List<Article> }

// Returns a glossary for each lesson that has something to show, earliest first. The articles keep
// the order of the entries. `left_out` has the lines that a review kept back.
pub fn for_each_lesson(entries: [Entry], left_out: Set<Int>) -> List<Glossary> {
  claim every glossary in result { shows_only_cleared(entries, left_out, glossary.articles) }
  claim every glossary in result {
    is_whole(entries, left_out, glossary.lesson, glossary.articles)
  }

  claim every i in 1..result.size { result[i - 1].lesson < result[i].lesson }

  // No lesson goes without one of its meanings.
  claim every position, entry in entries {
    every at in 0..entry.fields.size {
      every lesson: Lesson {
        if is_due(entry.fields, left_out, lesson, at) {
          any glossary in result {
            glossary.lesson == lesson and is_in(glossary.articles, position, at)
          }
        }
      }
    }
  }

  by_lesson = entries_by_lesson(entries)
  var glossaries = List<Glossary>()
  for done, (lesson, positions) in by_lesson {
    invariant every glossary in glossaries {
      shows_only_cleared(entries, left_out, glossary.articles)
    }

    invariant every glossary in glossaries {
      is_whole(entries, left_out, glossary.lesson, glossary.articles)
    }

    invariant every i in 1..glossaries.size { glossaries[i - 1].lesson < glossaries[i].lesson }
    invariant glossaries.size == 0
      or (done > 0 and glossaries[glossaries.size - 1].lesson <= by_lesson[done - 1].0)
    invariant every pair in by_lesson[..done] {
      is_whole(entries, left_out, pair.0, [])
        or any glossary in glossaries { glossary.lesson == pair.0 }
    }

    articles = articles_of(entries, positions, lesson, left_out)
    if not articles.is_empty() { glossaries.push(Glossary { lesson, articles }) }
  }

  prove every entry in entries {
    every at in 0..entry.fields.size {
      every each: Lesson {
        if is_due(entry.fields, left_out, each, at) { belongs(entry.fields, left_out, each, at) }
      }
    }
  } by {
    due_meanings_belong(entry.fields, left_out)
  }

  glossaries
}

fn entries_by_lesson(entries: [Entry]) -> List<(Lesson, List<Size>)> {
  claim every i in 1..result.size { result[i - 1].0 < result[i].0 }
  claim every pair in result { lists_entries(entries, pair.0, pair.1) }
  claim every entry in entries {
    every lesson: Lesson {
      if teaches(entry, lesson) {
        any pair in result { pair.0 == lesson }
      }
    }
  }

  var positions = Map<Lesson, List<Size>>()
  for at, entry in entries {
    invariant every _, listed in positions {
      is_rising(listed) and every position in listed { position < at }
    }

    invariant every earlier in 0..at {
      every lesson: Lesson {
        if teaches(entries[earlier], lesson) {
          positions.get(lesson) is some(listed) and listed.has(earlier)
        }
      }
    }

    spec before = positions
    named = lessons_of(entry)
    for done, lesson in named {
      invariant every _, listed in positions {
        is_rising(listed) and every position in listed { position <= at }
      }

      invariant every other, listed in before {
        positions.get(other) is some(now) and listed.is_prefix_of(now)
      }

      invariant every other in named[..done] {
        positions.get(other) is some(listed) and listed.has(at)
      }

      edit listed = positions.get_or_insert(lesson, [])
      if listed.last() != at { listed.push(at) }
    }
  }

  positions.map((lesson, listed) => (lesson, listed)).sorted_by(pair => pair.0)
}

fn lessons_of(entry: Entry) -> List<Lesson> {
  claim every lesson: Lesson {
    if teaches(entry, lesson) { result.has(lesson) }
  }

  var all = List<Lesson>()
  for named in lessons.of_fields(entry) {
    if named is some(numbers) { all.extend(numbers) }
  }

  all
}

fn articles_of(
  entries: [Entry],
  positions: [Size],
  lesson: Lesson,
  left_out: Set<Int>,
) -> List<Article> {
  proved require lists_entries(entries, lesson, positions)
  claim shows_only_cleared(entries, left_out, result)
    and is_whole(entries, left_out, lesson, result)

  var articles = List<Article>()
  for done, entry in positions {
    invariant articles.size == 0
      or (done > 0 and articles[articles.size - 1].entry <= positions[done - 1])
    invariant every article in articles {
      every row in article.rows {
        belongs(entries[article.entry].fields, left_out, lesson, row.at)
      }
    }

    invariant every position in positions[..done] {
      every at in 0..entries[position].fields.size {
        if belongs(entries[position].fields, left_out, lesson, at) { is_in(articles, position, at) }
      }
    }

    rows = rows_of(entries[entry], lesson, left_out)
    if not rows.is_empty() { articles.push(Article { entry, rows }) }
  }

  prove every entry in entries {
    every at in 0..entry.fields.size {
      if belongs(entry.fields, left_out, lesson, at) { teaches(entry, lesson) }
    }
  } by {
    only_taught_entries_belong(entry, left_out, lesson)
  }

  articles
}

fn rows_of(entry: Entry, lesson: Lesson, left_out: Set<Int>) -> List<Row> {
  claim every row in result { is_true_to(entry, left_out, row) }
  claim every at in 0..entry.fields.size {
    has_row(result, at) == belongs(entry.fields, left_out, lesson, at)
  }

  is_allowed = allowed_fields(entry, left_out)
  is_wanted = fields_in_lesson(entry, lesson, is_allowed, proof_only(left_out))
  var rows = List<Row>()
  for step in entry.walk() {
    field = entry.fields[step.at]
    if is_allowed[step.at] and is_wanted[step.at] {
      rows.push(Row {
        at: step.at,
        line: field.line,
        depth: step.depth,
        tag: field.tag.name,
        role: field.tag.role,
        text: field.text,
      })
    }
  }

  rows
}

// A field that's left out takes all that's beneath it too.
pub fn allowed_fields(entry: Entry, left_out: Set<Int>) -> List<Bool> {
  claim result.size == entry.fields.size
  claim every at, is_allowed in result { is_allowed == may_show(entry.fields, left_out, at) }

  standings = restriction.standings(entry)
  var allowed = List<Bool>()
  for at, field in entry.fields {
    invariant allowed.size == at

    // A parent comes before its fields, so its answer is already known.
    invariant every i, is_allowed in allowed { is_allowed == may_show(entry.fields, left_out, i) }

    is_parent_allowed = if field.place is :under(parent) { allowed[parent] } else { true }
    allowed.push(standings[at] == :public and not left_out.has(field.line) and is_parent_allowed)
  }

  allowed
}

// What there is at a field or beneath it. Only `has_meaning` counts fields that aren't allowed.
data Contents {
  has_text: Bool = false,
  has_meaning: Bool = false,
  has_meaning_in_lesson: Bool = false,
}

// A lesson has its meanings, the fields that they're inside, and the other details of all those.
fn fields_in_lesson(
  entry: Entry,
  lesson: Lesson,
  is_allowed: [Bool],
  left_out: ProofOnly<Set<Int>>,
) -> List<Bool> {
  proved require is_allowed.size == entry.fields.size
    and every at in 0..is_allowed.size { is_allowed[at] == may_show(entry.fields, left_out, at) }
  claim result.size == entry.fields.size
  claim every at, is_wanted in result { is_wanted == belongs(entry.fields, left_out, lesson, at) }

  contents = contents_of(entry, lesson, is_allowed, left_out)
  var wanted = List<Bool>()
  for at, field in entry.fields {
    invariant wanted.size == at

    proof holders_may_show(entry.fields, left_out, lesson, at)
    is_detail = not contents[at].has_meaning and field.place is :under(parent) and wanted[parent]
    wanted.push(contents[at].has_meaning_in_lesson or (is_detail and contents[at].has_text))
  }

  wanted
}

fn contents_of(
  entry: Entry,
  lesson: Lesson,
  is_allowed: [Bool],
  left_out: ProofOnly<Set<Int>>,
) -> List<Contents> {
  proved require is_allowed.size == entry.fields.size
    and every at in 0..is_allowed.size { is_allowed[at] == may_show(entry.fields, left_out, at) }
  claim result.size == entry.fields.size
  claim every at, contents in result {
    contents == all_contents(entry.fields, left_out, lesson, at)
  }

  taught_in = lessons.of_fields(entry)
  var contents = List.filled(entry.fields.size, Contents {})
  for at, field in reverse entry.fields {
    invariant every i in at..contents.size {
      contents[i] == all_contents(entry.fields, left_out, lesson, i)
    }

    invariant every i in 0..at {
      contents[i] == children_contents(entry.fields, left_out, lesson, i, at)
    }

    proof contents_add_up(entry.fields, left_out, lesson, at)
    var own = contents[at]
    if is_allowed[at] and field.tag.role != :lesson and not field.text.is_empty() {
      own.has_text = true
    }

    if field.tag.role == :meaning {
      own.has_meaning = true
      if own.has_text and taught_in[at] is some(named) and named.has(lesson) {
        own.has_meaning_in_lesson = true
      }
    }

    contents[at] = own
    if field.place is :under(parent) { contents[parent].include(own) }
  }

  contents
}

fn Contents.include(edit self, other: Contents) {
  @has_text = @has_text or other.has_text
  @has_meaning = @has_meaning or other.has_meaning
  @has_meaning_in_lesson = @has_meaning_in_lesson or other.has_meaning_in_lesson
}
