// What a glossary has to show, and what it mustn't. The claims in glossary.stet use these terms.
part of glossary

// A review has left out neither the field nor any that it's beneath.
spec fn is_kept(fields: [Field], left_out: Set<Int>, at: Int) -> Bool {
  every above in 0..fields.size {
    if is_within(fields, at, above) { not left_out.has(fields[above].line) }
  }
}

// The field isn't restricted, unclear or left out, and isn't beneath one that is.
spec fn may_show(fields: [Field], left_out: Set<Int>, at: Int) -> Bool {
  is_cleared(fields, at) and is_kept(fields, left_out, at)
}

// The row is a field that may be shown, with its exact text.
spec fn is_true_to(entry: Entry, left_out: Set<Int>, row: Row) -> Bool {
  row.at < entry.fields.size
    and may_show(entry.fields, left_out, row.at)
    and row.text == entry.fields[row.at].text
    and row.line == entry.fields[row.at].line
    and row.tag == entry.fields[row.at].tag.name
    and row.role == entry.fields[row.at].tag.role
    and row.label == entry.fields[row.at].tag.label
}

pub spec fn shows_only_cleared(entries: [Entry], left_out: Set<Int>, articles: [Article]) -> Bool {
  every article in articles {
    article.entry < entries.size
      and every row in article.rows { is_true_to(entries[article.entry], left_out, row) }
  }
}

// The field may be shown, and has something to print.
spec fn has_own_text(fields: [Field], left_out: Set<Int>, at: Int) -> Bool {
  may_show(fields, left_out, at)
    and fields[at].tag.role != :lesson
    and not fields[at].text.is_empty()
}

spec fn holds_text(fields: [Field], left_out: Set<Int>, at: Int) -> Bool {
  any below in 0..fields.size {
    is_within(fields, below, at) and has_own_text(fields, left_out, below)
  }
}

spec fn holds_meaning(fields: [Field], at: Int) -> Bool {
  any below in 0..fields.size {
    is_within(fields, below, at) and fields[below].tag.role == :meaning
  }
}

// The field is one of the lesson's meanings, and it or a field beneath it has something to print.
pub spec fn is_due(fields: [Field], left_out: Set<Int>, lesson: Lesson, at: Int) -> Bool {
  0 <= at < fields.size
    and fields[at].tag.role == :meaning
    and is_taught_in(fields, at, lesson)
    and holds_text(fields, left_out, at)
}

spec fn holds_due(fields: [Field], left_out: Set<Int>, lesson: Lesson, at: Int) -> Bool {
  any below in 0..fields.size {
    is_within(fields, below, at) and is_due(fields, left_out, lesson, below)
  }
}

// A lesson has its meanings and the fields that they're inside. It also has each field directly
// under one that it has, if that has something to print and is neither a meaning nor above one.
pub spec fn belongs(fields: [Field], left_out: Set<Int>, lesson: Lesson, at: Int) -> Bool {
  decreases max(at, 0)

  may_show(fields, left_out, at)
    and (holds_due(fields, left_out, lesson, at)
      or (holds_text(fields, left_out, at)
        and not holds_meaning(fields, at)
        and fields[at].place is :under(parent)
        and parent < at
        and belongs(fields, left_out, lesson, parent)))
}

spec fn has_row(rows: [Row], at: Int) -> Bool {
  any row in rows { row.at == at }
}

pub spec fn is_in(articles: [Article], entry: Int, at: Int) -> Bool {
  any article in articles { article.entry == entry and has_row(article.rows, at) }
}

// The articles have every field that belongs in the lesson and no other, in the entries' order.
pub spec fn is_whole(
  entries: [Entry],
  left_out: Set<Int>,
  lesson: Lesson,
  articles: [Article],
) -> Bool {
  every position, entry in entries {
    every at in 0..entry.fields.size {
      is_in(articles, position, at) == belongs(entry.fields, left_out, lesson, at)
    }
  } and every i in 1..articles.size { articles[i - 1].entry < articles[i].entry }
}
