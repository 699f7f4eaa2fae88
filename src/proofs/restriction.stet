// The steps that show why a mark covers the lines that follow it.
part of restriction

proof fn stays_open(entry: Entry, first: Size, at: Size) {
  require first <= at < entry.fields.size
  require every next in first + 1..=at {
    entry.fields[next].tag.parents.has(entry.fields[first].tag.name)
      or entry.fields[next].tag.parents.has(entry.fields[next - 1].tag.name)
  }

  decreases at
  claim is_open(entry.fields, at, first)

  if at > first {
    stays_open(entry, first, at - 1)
    spec earlier = entry.fields[..at]
    later_fields_keep_openness(entry.fields, at, at - 1, first)
    prove is_open(earlier, at - 1, first) and is_open(earlier, at - 1, at - 1)
    if entry.fields[at].place is :under(above) | :unclear(above, _) {
      prove first <= above and is_open(earlier, at - 1, above)
      open_fields_nest(earlier, at - 1, above, first)
      later_fields_keep_openness(entry.fields, at, above, first)
    }
  }
}

proof fn later_fields_keep_openness(fields: [Field], count: Int, latest: Int, at: Int) {
  require latest < count and 0 <= count <= fields.size
  claim is_open(fields[..count], latest, at) == is_open(fields, latest, at)
}

proof fn open_fields_nest(fields: [Field], latest: Int, inner: Int, outer: Int) {
  require is_open(fields, latest, inner) and is_open(fields, latest, outer) and outer <= inner
  claim is_open(fields, inner, outer)
}

proof fn open_marks_cover(fields: [Field], marked: Int, at: Int) {
  require is_open(fields, at, marked) and fields[marked].is_marked
  claim not is_cleared(fields, at)
}
