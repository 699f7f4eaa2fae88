// Lays out a glossary as a web page that needs no other file, for a teacher to print.
import markup
import ./glossary { Row }
import ./handouts { Handout, RowContent }
import ./page_names
import ./signatures
import ./vocabulary { Untaught }

const style: Html = embed "style.html"

pub fn text(handout: Handout) -> Text {
  var articles = List<Html>()
  for article in handout.glossary.articles {
    rows = article.rows.map(row => row_html(row, handout.content(row)))
    articles.push("<article>\n{rows}</article>\n")
  }

  // The settings don't say what language an edition is in.
  language = if handout.edition is none { "en" } else { "" }
  page: Html = """
    <html lang="{language}">
    <meta charset="utf-8">
    <meta name="viewport" content="width=device-width, initial-scale=1">
    <title>{handout.title}</title>
    {style}<h1>{handout.title}</h1>
    {articles}{untaught_html(handout)}</html>
    """
  "{signatures.of(page_names.of(handout))}{page.text()}\n"
}

// A meaning's bullet comes from style.html.
fn row_html(row: Row, content: RowContent) -> Html {
  RowContent { label, text } = content
  before: Html = if label.is_empty() { "" } else { "<span class='label'>{label}:</span> " }
  "<p class='{row.role.name}' style='margin-left: {row.depth}em'>{before}{text}</p>\n"
}

fn untaught_html(handout: Handout) -> Html {
  if handout.untaught.is_empty() { return "" }

  items = handout.untaught.map(untaught => item_html(handout, untaught))
  "<h2>{handout.heading}</h2>\n<ul>\n{items}</ul>\n"
}

// A browser has to keep the spaces in a meaning. That's said here and not in style.html, which the
// editions' pages share.
fn item_html(handout: Handout, untaught: Untaught) -> Html {
  item: Html = "<span class='word'>{untaught.word}</span>{handout.remark(untaught)}"
  gloss = handout.gloss(untaught)
  if gloss.is_empty() { return "<li>{item}</li>\n" }
  "<li style='white-space: pre-wrap'>{item}{gloss}</li>\n"
}
