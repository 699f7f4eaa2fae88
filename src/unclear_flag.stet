// Words the flag on a field whose place is unclear: where it might belong, and how to settle that.
import ./entries { Entry }

pub fn message(entry: Entry, at: Size) -> Text {
  field = entry.fields[at]
  var candidates: List<Size> = if field.place is :unclear(_, earlier) { earlier } else { [] }
  if not entry.fields[..at].any(other => field.tag.parents.has(other.tag.name)) {
    for later in at + 1..entry.fields.size {
      if field.tag.parents.has(entry.fields[later].tag.name) { candidates.push(later) }
    }
  }

  choices = match candidates {
    [] => return "has no {field.tag.parents.map(name => "\\{name}").join(" or ")} to belong to"
    [only] =>
      return "is out of place; if it belongs to {mention(entry, only)}, move it below that line"
    [first, second] => "{mention(entry, first)} or {mention(entry, second)}"
    else => "any of {candidates.size} lines, from {mention(entry, candidates[0])}"
      + " to {mention(entry, candidates[candidates.size - 1])}"
  }

  // An empty lesson line would take the one before out of its lessons.
  advice = if field.tag.role == :lesson {
    "give the one before its own \\{field.tag.name}, with its lesson's number"
  } else {
    "put an empty \\{field.tag.name} below the one before"
  }

  "could belong to {choices}; move it below the right one, or if it's there already, {advice}"
}

fn mention(entry: Entry, at: Size) -> Text {
  "the \\{entry.fields[at].tag.name} on line {entry.fields[at].line}"
}
