// Lays out a glossary as a web page that needs no other file, for a teacher to print.
import markup
import ./glossary { Row }
import ./handouts { Handout, RowContent }
import ./page_names { PageName }
import ./vocabulary { Untaught }

// Every page begins with its signature, which is how a later run knows that it may replace the
// page. An edition's page has its own name there, so a copy under any other name isn't taken for a
// page. Nor may it begin as a full glossary's does, or a copy could be taken for one of those.
fn signature(name: PageName) -> Text {
  file = if name.edition is none { "this file" } else { "only the file named {name.text()}" }
  "<!doctype html>\n<!-- Made by wordkeeper, which will replace or remove {file}. -->\n"
}

// Whether the file begins with the signature, even if an editor has since saved it with other line
// endings or a byte-order mark.
pub fn is_signed(file: [u8], name: PageName) -> Bool {
  unmarked = without_byte_order_mark(file)
  var rest = unmarked[..]
  for line in signature(name).lines() {
    after = rest.strip_prefix(line) else return false
    rest = after[after.skip(0, "\r")..]
    rest = rest.strip_prefix("\n") else rest
    if rest.size == after.size { return false }
  }

  true
}

// A signature is ASCII, so in UTF-16 it only has a zero beside each byte.
fn without_byte_order_mark(file: [u8]) -> List<u8> {
  if file is [0xff, 0xfe, ..] | [0xfe, 0xff, ..] { return file[2..].filter(byte => byte != 0) }
  file.strip_prefix("\u{feff}") else file
}

const style: Html = embed "style.html"

pub fn text(handout: Handout) -> Text {
  var articles = List<Html>()
  for article in handout.glossary.articles {
    rows = article.rows.map(row => row_html(row, handout.content(row)))
    articles.push("<article>\n{rows}</article>\n")
  }

  // The settings don't say what language an edition is in.
  language = if handout.edition is none { "en" } else { "" }
  page: Html = """
    <html lang="{language}">
    <meta charset="utf-8">
    <meta name="viewport" content="width=device-width, initial-scale=1">
    <title>{handout.title}</title>
    {style}<h1>{handout.title}</h1>
    {articles}{untaught_html(handout)}</html>
    """
  "{signature(page_names.of(handout))}{page.text()}\n"
}

// A meaning's bullet comes from style.html.
fn row_html(row: Row, content: RowContent) -> Html {
  RowContent { label, text } = content
  before: Html = if label.is_empty() { "" } else { "<span class='label'>{label}:</span> " }
  "<p class='{row.role.name}' style='margin-left: {row.depth}em'>{before}{text}</p>\n"
}

fn untaught_html(handout: Handout) -> Html {
  if handout.untaught.is_empty() { return "" }

  items = handout.untaught.map(untaught => item_html(handout, untaught))
  "<h2>{handout.heading}</h2>\n<ul>\n{items}</ul>\n"
}

// A browser has to keep the spaces in a meaning. That's said here and not in style.html, which the
// editions' pages share.
fn item_html(handout: Handout, untaught: Untaught) -> Html {
  item: Html = "<span class='word'>{untaught.word}</span>{handout.remark(untaught)}"
  gloss = handout.gloss(untaught)
  if gloss.is_empty() { return "<li>{item}</li>\n" }
  "<li style='white-space: pre-wrap'>{item}{gloss}</li>\n"
}
