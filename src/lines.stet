// Reads the backslash-tagged lines that both the word list and the settings are made of.
import unicode
import ./problems { Problem }

// The line `\ge! water` has the tag "ge" and the text "water", and is marked as restricted.
pub data Line { number: Int, tag: Text, is_marked: Bool, text: Text }

table Mistake       | message: Str {
  not_utf8          | "this line isn't UTF-8; save the file as UTF-8"
  control_character | "this line has a control character, or a line break of an unusual kind"
  no_tag            | "this line doesn't begin with a tag; keep each field on one line"
  loose_mark        | "a ! restricts a field only if it comes right after the tag, with no space"
}

const byte_order_mark = "\u{feff}"

// Returns the lines that aren't blank, and adds a problem for each one that can't be read. If
// `has_comments` is true, it also skips lines that begin with #.
pub fn read(file: [u8], has_comments: Bool, edit problems: List<Problem>) -> List<Line> {
  var lines = List<Line>()
  for index, bytes in (file.strip_prefix(byte_order_mark) else file).split('\n').list() {
    number = index + 1
    {
      text = unicode.trim(bytes.utf8() else fail Mistake.not_utf8)
      is_skipped = text.is_empty() or (has_comments and text.starts_with("#"))
      if not is_skipped { lines.push(parse(number, text)) }
    } catch mistake {
      problems.push(Problem { line: number, message: mistake.message })
    }
  }

  lines
}

fn parse(number: Int, line: Str) -> Line {
  if line.chars.any(is_control) { fail Mistake.control_character }

  after_backslash = line.strip_prefix(`\`) else fail Mistake.no_tag
  (tag, after_tag) = unicode.split_prefix_where(after_backslash, is_tag_character)
  if tag.is_empty() { fail Mistake.no_tag }

  is_marked = after_tag.starts_with("!")
  text = unicode.trim(after_tag.trim_prefix("!"))
  first_visible = text.chars.first_where(is_visible)
  if not is_marked and first_visible == '!' { fail Mistake.loose_mark }

  Line { number, tag, is_marked, text: if first_visible is none { "" } else { text } }
}

pub fn is_tag_character(c: Char) -> Bool { not c.is_space() and c != '!' }

fn is_visible(c: Char) -> Bool { not c.is_space() and not unicode.is_default_ignorable(c) }

// An editor may show one of these as a line break, which would hide a second field in this one.
fn is_control(c: Char) -> Bool {
  c != '\t' and unicode.category(c) is :control | :line_separator | :paragraph_separator
}
