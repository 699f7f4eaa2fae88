// Lays out a glossary for a terminal or a text file.
import ./glossary { Row }
import ./handouts { Handout }

pub fn glossary_text(handout: Handout) -> Text {
  var out = heading(handout.title, "=")
  for article in handout.glossary.articles {
    out.add("\n")
    for row in article.rows { out.add(row_text(row, handout.label(row))) }
  }

  if not handout.untaught.is_empty() { out.add("\n" + heading(handout.heading, "-")) }
  for untaught in handout.untaught {
    out.add("{untaught.word}{handout.remark(untaught)}{handout.gloss(untaught)}\n")
  }

  out
}

// This list is for the writers, so it says where to find each word.
pub fn untaught_text(handout: Handout) -> Text {
  handout.untaught
    .map(untaught => {
      "Lesson {handout.glossary.lesson}, line {untaught.line}: {untaught.word} ({untaught.introduction.describe()})\n"
    })
    .join("")
}

fn heading(title: Str, underline: Str) -> Text {
  "{title}\n{underline.repeat(title.char_count())}\n"
}

// An empty field is only in a glossary for the sake of those beneath it. It still takes a line, or
// they'd seem to be under the field before.
fn row_text(row: Row, label: Str) -> Text {
  indent = "  ".repeat(row.depth)
  if row.text.is_empty() {
    return if row.role == :meaning { "{indent}•\n" } else { "{indent}—\n" }
  }

  bullet = if row.role == :meaning { "• " } else { "" }
  before = if label.is_empty() { "" } else { "{label}: " }
  "{indent}{bullet}{before}{row.text}\n"
}
