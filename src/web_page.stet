// Lays out a glossary as a web page that needs no other file, for a teacher to print.
import markup
import ./glossary { Row }
import ./handouts { Handout }
import ./vocabulary { Untaught }

// Every page begins with this, which is how a later run knows that it may replace the page.
pub const signature =
  "<!doctype html>\n<!-- Made by wordkeeper, which will replace or remove this file. -->\n"

const style: Html = embed "style.html"

pub fn text(handout: Handout) -> Text {
  var articles = List<Html>()
  for article in handout.glossary.articles {
    articles.push("<article>\n{article.rows.map(row_html)}</article>\n")
  }

  lesson = handout.glossary.lesson
  page: Html = """
    <html lang="en">
    <meta charset="utf-8">
    <meta name="viewport" content="width=device-width, initial-scale=1">
    <title>Lesson {lesson}</title>
    {style}<h1>Lesson {lesson}</h1>
    {articles}{untaught_html(handout.untaught)}</html>
    """
  "{signature}{page.text()}\n"
}

// An empty field is only in a glossary for the sake of those beneath it. A meaning has its bullet,
// and any other gets a dash.
fn row_html(row: Row) -> Html {
  shown: Str = if row.text.is_empty() and row.role != :meaning { "—" } else { row.text }
  has_label = not row.label.is_empty() and not row.text.is_empty()
  label: Html = if has_label { "<span class='label'>{row.label}:</span> " } else { "" }
  "<p class='{row.role.name}' style='margin-left: {row.depth}em'>{label}{shown}</p>\n"
}

fn untaught_html(words: [Untaught]) -> Html {
  if words.is_empty() { return "" }

  var items = List<Html>()
  for untaught in words {
    items.push(
      "<li><span class='word'>{untaught.word}</span> ({untaught.introduction.describe()})</li>\n"
    )
  }

  "<h2>Not taught yet</h2>\n<ul>\n{items}</ul>\n"
}
