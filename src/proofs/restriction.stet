// The steps that show why a mark covers the lines that follow it.
part of restriction

proof fn stays_open(entry: Entry, first: Size, at: Size) {
  require first <= at < entry.fields.size
  require every next in first + 1..=at {
    entry.fields[next].tag.parents.has(entry.fields[first].tag.name)
      or entry.fields[next].tag.parents.has(entry.fields[next - 1].tag.name)
  }

  decreases at
  claim is_open(entry.fields, at, first)

  if at > first {
    stays_open(entry, first, at - 1)
    later_fields_keep_openness(entry.fields, at, at - 1, first)

    // The line goes to its nearest open parent, which can't be above `first`.
    prove if entry.fields[at].place is :under(above) | :unclear(above, _) { first <= above }
  }
}

proof fn later_fields_keep_openness(fields: [Field], count: Int, latest: Int, at: Int) {
  require latest < count and 0 <= count <= fields.size
  claim is_open(fields[..count], latest, at) == is_open(fields, latest, at)
}
