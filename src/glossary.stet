// Chooses what each lesson's glossary shows. Whatever prints a glossary gets only these rows.
part proofs/glossary

import ./entries { Entry, Field }
import ./lessons { Lesson }
import ./restriction { is_cleared, is_within }
import ./tags { Role }

// One field, whose position in its entry is `at`. Each row comes before those that are under it.
pub data Row { at: Size, line: Int, depth: Size, role: Role, label: Text, text: Text }

// The part of one entry that's in one lesson. `entry` is a position in the word list.
pub type Article { pub readonly entry: Size, pub readonly rows: List<Row> }

pub type Glossary { pub readonly lesson: Lesson, pub readonly articles: List<Article> }

// A review has left out neither the field nor any that it's beneath.
spec fn is_kept(fields: [Field], left_out: Set<Int>, at: Int) -> Bool {
  every above in 0..fields.size {
    if is_within(fields, at, above) { not left_out.has(fields[above].line) }
  }
}

// The field isn't restricted, unclear or left out, and isn't beneath one that is.
spec fn may_show(fields: [Field], left_out: Set<Int>, at: Int) -> Bool {
  is_cleared(fields, at) and is_kept(fields, left_out, at)
}

// The row is a field that may be shown, with its exact text.
spec fn is_true_to(entry: Entry, left_out: Set<Int>, row: Row) -> Bool {
  row.at < entry.fields.size
    and may_show(entry.fields, left_out, row.at)
    and row.text == entry.fields[row.at].text
    and row.line == entry.fields[row.at].line
    and row.role == entry.fields[row.at].tag.role
    and row.label == entry.fields[row.at].tag.label
}

pub spec fn shows_only_cleared(entries: [Entry], left_out: Set<Int>, articles: [Article]) -> Bool {
  every article in articles {
    article.entry < entries.size
      and every row in article.rows { is_true_to(entries[article.entry], left_out, row) }
  }
}

// Returns a glossary for each lesson that has something to show, earliest first. The articles keep
// the order of the entries. `left_out` has the lines that a review kept back.
pub fn for_each_lesson(entries: [Entry], left_out: Set<Int>) -> List<Glossary> {
  claim every glossary in result { shows_only_cleared(entries, left_out, glossary.articles) }

  var glossaries = List<Glossary>()
  for (lesson, positions) in entries_by_lesson(entries) {
    var articles = List<Article>()
    for entry in positions {
      rows = rows_of(entries[entry], lesson, left_out)
      if not rows.is_empty() { articles.push(Article { entry, rows }) }
    }

    if not articles.is_empty() { glossaries.push(Glossary { lesson, articles }) }
  }

  glossaries
}

fn entries_by_lesson(entries: [Entry]) -> List<(Lesson, List<Size>)> {
  var positions = Map<Lesson, Set<Size>>()
  for at, entry in entries {
    for named in lessons.of_fields(entry) {
      for lesson in named else [] { positions.get_or_insert(lesson, Set()).add(at) }
    }
  }

  positions.map((lesson, set) => (lesson, set.keys())).sorted_by(pair => pair.0)
}

fn rows_of(entry: Entry, lesson: Lesson, left_out: Set<Int>) -> List<Row> {
  claim every row in result { is_true_to(entry, left_out, row) }

  is_allowed = allowed_fields(entry, left_out)
  is_wanted = fields_in_lesson(entry, lesson, is_allowed)
  var rows = List<Row>()
  for step in entry.walk() {
    field = entry.fields[step.at]
    if is_allowed[step.at] and is_wanted[step.at] {
      rows.push(Row {
        at: step.at,
        line: field.line,
        depth: step.depth,
        role: field.tag.role,
        label: field.tag.label,
        text: field.text,
      })
    }
  }

  rows
}

// A field that's left out takes all that's beneath it too.
fn allowed_fields(entry: Entry, left_out: Set<Int>) -> List<Bool> {
  claim result.size == entry.fields.size
  claim every at, is_allowed in result { is_allowed == may_show(entry.fields, left_out, at) }

  standings = restriction.standings(entry)
  var allowed = List<Bool>()
  for at, field in entry.fields {
    invariant allowed.size == at
    invariant every i, is_allowed in allowed { is_allowed == may_show(entry.fields, left_out, i) }

    proof kept_with_parent(entry.fields, left_out, at)
    is_parent_allowed = if field.place is :under(parent) { allowed[parent] } else { true }
    allowed.push(standings[at] == :public and not left_out.has(field.line) and is_parent_allowed)
  }

  allowed
}

// What there is at a field or beneath it. Only `has_meaning` counts fields that aren't allowed.
data Contents {
  has_text: Bool = false,
  has_meaning: Bool = false,
  has_meaning_in_lesson: Bool = false,
}

// A lesson has its meanings, the fields that they're inside, and the other details of all those.
fn fields_in_lesson(entry: Entry, lesson: Lesson, is_allowed: [Bool]) -> List<Bool> {
  contents = contents_of(entry, lesson, is_allowed)
  var wanted = List<Bool>()
  for at, field in entry.fields {
    is_detail = not contents[at].has_meaning and field.place is :under(parent) and wanted[parent]
    wanted.push(contents[at].has_meaning_in_lesson or (is_detail and contents[at].has_text))
  }

  wanted
}

fn contents_of(entry: Entry, lesson: Lesson, is_allowed: [Bool]) -> List<Contents> {
  taught_in = lessons.of_fields(entry)
  var contents = List.filled(entry.fields.size, Contents {})
  for at, field in reverse entry.fields {
    var own = contents[at]
    if is_allowed[at] and field.tag.role != :lesson and not field.text.is_empty() {
      own.has_text = true
    }

    if field.tag.role == :meaning {
      own.has_meaning = true
      if own.has_text and taught_in[at] is some(named) and named.has(lesson) {
        own.has_meaning_in_lesson = true
      }
    }

    contents[at] = own
    if field.place is :under(parent) { contents[parent].include(own) }
  }

  contents
}

fn Contents.include(edit self, other: Contents) {
  @has_text = @has_text or other.has_text
  @has_meaning = @has_meaning or other.has_meaning
  @has_meaning_in_lesson = @has_meaning_in_lesson or other.has_meaning_in_lesson
}
