// Lays out a glossary for a terminal or a text file.
import ./glossary { Row }
import ./handouts { Handout, RowContent }

pub fn glossary_text(handout: Handout) -> Text {
  var out = heading(handout.title, "=")
  for article in handout.glossary.articles {
    out.add("\n")
    for row in article.rows { out.add(row_text(row, handout.content(row))) }
  }

  if not handout.untaught.is_empty() { out.add("\n" + heading(handout.heading, "-")) }
  for untaught in handout.untaught {
    out.add("{untaught.word}{handout.remark(untaught)}{handout.gloss(untaught)}\n")
  }

  out
}

// This list is for the writers, so it says where to find each word.
pub fn untaught_text(handout: Handout) -> Text {
  handout.untaught
    .map(untaught => {
      "Lesson {handout.glossary.lesson}, line {untaught.line}: {untaught.word} ({untaught.introduction.describe()})\n"
    })
    .join("")
}

fn heading(title: Str, underline: Str) -> Text {
  "{title}\n{underline.repeat(title.char_count())}\n"
}

fn row_text(row: Row, content: RowContent) -> Text {
  bullet = if row.role == :meaning { "•" } else { "" }
  space = if bullet.is_empty() or content.text.is_empty() { "" } else { " " }
  before = if content.label.is_empty() { "" } else { "{content.label}: " }
  "{"  ".repeat(row.depth)}{bullet}{space}{before}{content.text}\n"
}
