// What a review has to flag, and what it may leave out. The claims use these terms.
part of review

spec fn is_flagged(flags: [Problem], line: Int) -> Bool {
  any flag in flags { flag.line == line }
}

spec fn gives_away(secrets: Secrets, field: Field) -> Bool {
  opaque

  secrets.used_in(field.text) is not none
}

// Each field is flagged if its place is unclear. It's left out, and so flagged too, if it's a
// cross-reference that leads nowhere, or if it could be shown and a restricted word is found in it.
spec fn is_reviewed(
  found: Review,
  entries: [Entry],
  alphabet: Alphabet,
  secrets: Secrets,
  entry: Entry,
) -> Bool {
  every field in entry.fields {
    if field.place is :unclear(_, _) { is_flagged(found.flags, field.line) }
  }
    and every at, field in entry.fields {
      if leads_nowhere(entries, alphabet, entry, field)
          or (is_cleared(entry.fields, at) and gives_away(secrets, field)) {
        found.left_out.has(field.line)
      }
    }
}

spec fn has_fault(entries: [Entry], alphabet: Alphabet, secrets: Secrets, line: Int) -> Bool {
  any entry in entries {
    any field in entry.fields {
      field.line == line
        and (leads_nowhere(entries, alphabet, entry, field) or gives_away(secrets, field))
    }
  }
}

// One of the entry's meanings has text, on its own line or on one beneath it that isn't a lesson.
spec fn has_written_meaning(entry: Entry) -> Bool {
  any at, field in entry.fields {
    not field.text.is_empty() and field.tag.role != :lesson and is_in_meaning(entry.fields, at)
  }
}

spec fn is_in_meaning(fields: [Field], at: Int) -> Bool {
  any above, field in fields { field.tag.role == :meaning and is_within(fields, at, above) }
}
