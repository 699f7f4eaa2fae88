// What a glossary has to show, and what it mustn't. The claims in glossary.stet use these terms.
part of glossary

// A review has left out neither the field nor any that it's beneath.
spec fn is_kept(fields: [Field], left_out: Set<Int>, at: Int) -> Bool {
  every above in 0..fields.size {
    if is_within(fields, at, above) { not left_out.has(fields[above].line) }
  }
}

// The field isn't restricted, unclear or left out, and isn't beneath one that is.
pub spec fn may_show(fields: [Field], left_out: Set<Int>, at: Int) -> Bool {
  is_cleared(fields, at) and is_kept(fields, left_out, at)
}

// The row is a field that may be shown, with its exact text.
spec fn is_true_to(entry: Entry, left_out: Set<Int>, row: Row) -> Bool {
  row.at < entry.fields.size
    and may_show(entry.fields, left_out, row.at)
    and row.text == entry.fields[row.at].text
    and row.line == entry.fields[row.at].line
    and row.tag == entry.fields[row.at].tag.name
    and row.role == entry.fields[row.at].tag.role
}

pub spec fn shows_only_cleared(entries: [Entry], left_out: Set<Int>, articles: [Article]) -> Bool {
  every article in articles {
    article.entry < entries.size
      and every row in article.rows { is_true_to(entries[article.entry], left_out, row) }
  }
}

// The field may be shown, and has something to print.
spec fn has_own_text(fields: [Field], left_out: Set<Int>, at: Int) -> Bool {
  may_show(fields, left_out, at)
    and fields[at].tag.role != :lesson
    and not fields[at].text.is_empty()
}

spec fn holds_text(fields: [Field], left_out: Set<Int>, at: Int) -> Bool {
  any below in 0..fields.size {
    is_within(fields, below, at) and has_own_text(fields, left_out, below)
  }
}

spec fn holds_meaning(fields: [Field], at: Int) -> Bool {
  any below in 0..fields.size {
    is_within(fields, below, at) and fields[below].tag.role == :meaning
  }
}

// The field is one of the lesson's meanings, and it or a field beneath it has something to print.
pub spec fn is_due(fields: [Field], left_out: Set<Int>, lesson: Lesson, at: Int) -> Bool {
  0 <= at < fields.size
    and fields[at].tag.role == :meaning
    and is_taught_in(fields, at, lesson)
    and holds_text(fields, left_out, at)
}

spec fn holds_due(fields: [Field], left_out: Set<Int>, lesson: Lesson, at: Int) -> Bool {
  any below in 0..fields.size {
    is_within(fields, below, at) and is_due(fields, left_out, lesson, below)
  }
}

// A lesson has its meanings and the fields that they're inside. It also has each field directly
// under one that it has, if that has something to print and is neither a meaning nor above one.
pub spec fn belongs(fields: [Field], left_out: Set<Int>, lesson: Lesson, at: Int) -> Bool {
  decreases max(at, 0)

  may_show(fields, left_out, at)
    and (holds_due(fields, left_out, lesson, at)
      or (holds_text(fields, left_out, at)
        and not holds_meaning(fields, at)
        and fields[at].place is :under(parent)
        and parent < at
        and belongs(fields, left_out, lesson, parent)))
}

spec fn has_row(rows: [Row], at: Int) -> Bool {
  any row in rows { row.at == at }
}

pub spec fn is_in(articles: [Article], entry: Int, at: Int) -> Bool {
  any article in articles { article.entry == entry and has_row(article.rows, at) }
}

// The articles have every field that belongs in the lesson and no other, in the entries' order.
pub spec fn is_whole(
  entries: [Entry],
  left_out: Set<Int>,
  lesson: Lesson,
  articles: [Article],
) -> Bool {
  every position, entry in entries {
    every at in 0..entry.fields.size {
      is_in(articles, position, at) == belongs(entry.fields, left_out, lesson, at)
    }
  } and every i in 1..articles.size { articles[i - 1].entry < articles[i].entry }
}

// The row is an edition's copy of a full glossary's. It's blank, or else it has that row's text and
// is a headword or has a tag that's listed.
spec fn is_taken_from(full: Row, edition: Edition, row: Row) -> Bool {
  row.at == full.at
    and row.line == full.line
    and row.depth == full.depth
    and row.tag == full.tag
    and row.role == full.role
    and (row.text.is_empty() or (row.text == full.text and is_listed(edition, full)))
}

spec fn is_listed(edition: Edition, row: Row) -> Bool {
  row.role == :headword or edition.tags.has(row.tag)
}

// Each of the rows is taken from the full ones, and no text that the edition lists is missing.
spec fn are_abridged(full: [Row], edition: Edition, rows: [Row]) -> Bool {
  every row in rows {
    any whole in full { is_taken_from(whole, edition, row) }
  }
    and every whole in full {
      if is_listed(edition, whole) and not whole.text.is_empty() {
        any row in rows { row.at == whole.at and row.text == whole.text }
      }
    }
}

// The edition's glossary has the full one's lesson and entries, in the same order.
spec fn is_abridged(full: Glossary, edition: Edition, short: Glossary) -> Bool {
  short.lesson == full.lesson
    and short.articles.size == full.articles.size
    and every i, article in short.articles {
      article.entry == full.articles[i].entry
        and are_abridged(full.articles[i].rows, edition, article.rows)
    }
}

// Any text in the glossary is that of a field which isn't restricted or left out, and which is a
// headword or has one of these tags. This is said of the word list, and not of the full glossary.
spec fn shows_only_tags(
  entries: [Entry],
  left_out: Set<Int>,
  tags: Set<Text>,
  glossary: Glossary,
) -> Bool {
  every article in glossary.articles {
    article.entry < entries.size and every row in article.rows {
      row.text.is_empty() or is_text_of(entries[article.entry].fields, left_out, tags, row)
    }
  }
}

spec fn is_text_of(fields: [Field], left_out: Set<Int>, tags: Set<Text>, row: Row) -> Bool {
  row.at < fields.size
    and row.text == fields[row.at].text
    and may_show(fields, left_out, row.at)
    and (fields[row.at].tag.role == :headword or tags.has(fields[row.at].tag.name))
}
