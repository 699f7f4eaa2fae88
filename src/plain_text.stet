// Lays out a glossary for a terminal or a text file.
import ./glossary { Glossary, Row }

pub fn glossary_text(glossary: Glossary) -> Text {
  var out = heading("Lesson {glossary.lesson}")
  for article in glossary.articles {
    out.add("\n")
    for row in article.rows { out.add(row_text(row)) }
  }

  out
}

fn heading(title: Str) -> Text { "{title}\n{"=".repeat(title.size)}\n" }

// An empty field is only in a glossary for the sake of those beneath it.
fn row_text(row: Row) -> Text {
  indent = "  ".repeat(row.depth)
  if row.text.is_empty() {
    return if row.role == :meaning { "{indent}•\n" } else { "" }
  }

  bullet = if row.role == :meaning { "• " } else { "" }
  label = if row.label.is_empty() { "" } else { "{row.label}: " }
  "{indent}{bullet}{label}{row.text}\n"
}
