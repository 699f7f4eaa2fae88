// The terms and steps that the index's claims are proved with.
part of references

// What `leads_nowhere` says, as it's looked up in the index of spellings.
spec fn is_broken(
  entered: Map<Text, Set<Int>>,
  alphabet: Alphabet,
  own: Entry,
  field: Field,
) -> Bool {
  opaque

  target_key(field, alphabet) is some(key)
    and (entered.get(key) is not some(lines) or (lines.size == 1 and lines.has(own.fields[0].line)))
}

spec fn is_index_of(entered: Map<Text, Set<Int>>, entries: [Entry], alphabet: Alphabet) -> Bool {
  has_only_spellings(entered, entries, alphabet) and every entry in entries {
    every field in entry.fields { is_indexed(entered, alphabet, entry, field) }
  }
}

spec fn has_only_spellings(
  entered: Map<Text, Set<Int>>,
  entries: [Entry],
  alphabet: Alphabet,
) -> Bool {
  every key, lines in entered {
    lines.size > 0 and every line in lines {
      any entry in entries {
        entry.fields[0].line == line and has_spelling(entry, alphabet, key)
      }
    }
  }
}

spec fn is_indexed(
  entered: Map<Text, Set<Int>>,
  alphabet: Alphabet,
  entry: Entry,
  field: Field,
) -> Bool {
  spelling_key(field, alphabet) is not some(key)
    or (entered.get(key) is some(lines) and lines.has(entry.fields[0].line))
}

proof fn index_finds_broken_references(
  entered: Map<Text, Set<Int>>,
  entries: [Entry],
  alphabet: Alphabet,
  own: Entry,
  field: Field,
) {
  require is_index_of(entered, entries, alphabet)
  claim is_broken(entered, alphabet, own, field) == leads_nowhere(entries, alphabet, own, field)

  if target_key(field, alphabet) is some(key) and entered.get(key) is some(lines) {
    spec all = lines.keys()
    prove lines.has(all[0])
    if lines.size > 1 { prove lines.has(all[1]) and all[0] != all[1] }
  }
}
