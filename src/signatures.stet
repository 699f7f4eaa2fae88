// The lines that every page begins with, which are how a later run knows that it may replace the
// page.
import ./page_names { PageName }

// An edition's page has its own name in its signature, so a copy under any other name isn't taken
// for a page. Nor may it begin as a full glossary's does, or a copy could be taken for one of
// those.
pub fn of(name: PageName) -> Text {
  file = if name.edition is none { "this file" } else { "only the file named {name.text()}" }
  "<!doctype html>\n<!-- Made by wordkeeper, which will replace or remove {file}. -->\n"
}

// Whether the file begins with the signature, even if an editor has since saved it with other line
// endings or a byte-order mark.
pub fn is_signed(file: [u8], name: PageName) -> Bool {
  unmarked = without_byte_order_mark(file)
  var rest = unmarked[..]
  for line in of(name).lines() {
    after = rest.strip_prefix(line) else return false

    // If the line doesn't end here, someone has added to it or cut the file short, so it's theirs.
    rest = after_line_ending(after) else return false
  }

  true
}

// Returns none unless the bytes begin with a line ending. That's LF, CR or both, and a file that
// was converted twice may have more than one CR.
fn after_line_ending(bytes: [u8]) -> [u8]? {
  after_returns = bytes[bytes.skip(0, "\r")..]
  if after_returns.strip_prefix("\n") is some(rest) { return rest }
  if bytes.starts_with("\r") { after_returns } else { none }
}

// A signature is ASCII, so in UTF-16 it only has a zero beside each byte.
fn without_byte_order_mark(file: [u8]) -> List<u8> {
  if file is [0xff, 0xfe, ..] | [0xfe, 0xff, ..] { return file[2..].filter(byte => byte != 0) }
  file.strip_prefix("\u{feff}") else file
}
