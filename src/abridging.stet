// Makes an edition's glossary from the full one, so that it can only take away.
part of glossary

pub fn for_edition(entries: [Entry], left_out: Set<Int>, edition: Edition) -> List<Glossary> {
  claim result.size == for_each_lesson(entries, left_out).size
  claim every i, full in for_each_lesson(entries, left_out) {
    is_abridged(full, edition, result[i])
  }

  // The pupils see no text that's restricted, or that the writers didn't list for them.
  claim every glossary in result { shows_only_tags(entries, left_out, edition.tags, glossary) }

  for_each_lesson(entries, left_out).map(full => full.abridged(edition))
}

fn Glossary.abridged(self, edition: Edition) -> Glossary {
  claim is_abridged(self, edition, result)

  articles = @articles.map(article => Article {
    entry: article.entry,
    rows: abridged_rows(article.rows, edition),
  })

  Glossary { lesson: @lesson, articles }
}

// A row with no text to show is kept, empty, if a row beneath it is kept. Those come right after
// it, and are deeper, so this works from the last row to the first.
fn abridged_rows(rows: [Row], edition: Edition) -> List<Row> {
  claim are_abridged(rows, edition, result)

  var kept = List<Row>()
  for at, row in reverse rows {
    // What has been kept is the edition of the rows that are done.
    invariant are_abridged(rows[at..], edition, kept)

    if row.role == :headword or (edition.tags.has(row.tag) and not row.text.is_empty()) {
      kept.push(row)
    } else if kept.last() is some(next) and next.depth > row.depth {
      kept.push(Row { ..row, text: "" })
    }
  }

  kept.reverse()
  kept
}
