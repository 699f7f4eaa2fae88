// Makes an edition's glossary from the full one, so that it can only take away.
part of glossary

pub fn Glossary.abridged(self, edition: Edition) -> Glossary {
  articles = @articles.map(article => Article {
    entry: article.entry,
    rows: abridged_rows(article.rows, edition),
  })

  Glossary { lesson: @lesson, articles }
}

// A row with no text to show is kept, empty, if a row beneath it is kept. Those come right after
// it, and are deeper, so this works from the last row to the first.
fn abridged_rows(rows: [Row], edition: Edition) -> List<Row> {
  var kept = List<Row>()
  for row in reverse rows {
    if row.role == :headword or (edition.tags.has(row.tag) and not row.text.is_empty()) {
      kept.push(Row { ..row, label: edition.wording(:label(row.tag)) else "" })
    } else if kept.last() is some(next) and next.depth > row.depth {
      kept.push(Row { ..row, label: "", text: "" })
    }
  }

  kept.reverse()
  kept
}
