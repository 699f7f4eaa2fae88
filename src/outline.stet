// Shows the writers the grouping that was recovered, so that they can check it.
import ./entries { Entry }
import ./restriction

pub fn text(entries: [Entry], shows_restricted: Bool) -> Text {
  entries.map(entry => entry_text(entry, shows_restricted)).join("\n")
}

fn entry_text(entry: Entry, shows_restricted: Bool) -> Text {
  standings = restriction.standings(entry)
  var out = ""
  for step in entry.walk() {
    field = entry.fields[step.at]
    is_restricted = standings[step.at] == :restricted
    line_number = "{field.line}".pad_start(6)
    out.add("{line_number}  {"  ".repeat(step.depth)}\\{field.tag.name}")
    if field.place is :unclear(_, _) { out.add(" [unclear]") }
    if is_restricted { out.add(" [restricted]") }
    if not field.text.is_empty() and (shows_restricted or not is_restricted) {
      out.add(" {field.text}")
    }

    out.add("\n")
  }

  out
}
