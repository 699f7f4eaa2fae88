// Decides which fields may be shown to a class.
part proofs/restriction

import ./entries { Entry, Field, is_open }

pub type Standing =
  | public
  | unclear     // Its place isn't known, or that of a field above it.
  | restricted  // It's marked, or it's beneath a field that is, or it might be.

// Following the field's parents leads up to the headword, and passes no mark on the way.
pub spec fn is_cleared(fields: [Field], at: Int) -> Bool {
  decreases max(at, 0)

  if at < 0 or at >= fields.size or fields[at].is_marked { return false }

  match fields[at].place {
    :top => true
    :under(parent) => parent < at and is_cleared(fields, parent)
    :unclear(_, _) => false
  }
}

// The field at `at` is the one at `above`, or is grouped beneath it at any depth.
pub spec fn is_within(fields: [Field], at: Int, above: Int) -> Bool {
  decreases max(at, 0)

  at == above
    or (0 <= at < fields.size
      and fields[at].place is :under(parent)
      and parent < at
      and is_within(fields, parent, above))
}

// Nothing that the writers marked is cleared, and nor is anything beneath it.
pub proof fn marks_reach_down(fields: [Field], marked: Size, at: Size) {
  require marked < fields.size and fields[marked].is_marked and is_within(fields, at, marked)
  decreases at
  claim not is_cleared(fields, at)

  if at != marked and fields[at].place is :under(parent) {
    marks_reach_down(fields, marked, parent)
  }
}

// This is said of the lines as they were typed, and not of how they were grouped. The lines after a
// marked one aren't cleared, as far as each may go directly under it, or under the line before.
pub proof fn marks_cover_what_follows(entry: Entry, marked: Size, at: Size) {
  require marked <= at < entry.fields.size and entry.fields[marked].is_marked
  require every next in marked + 1..=at {
    entry.fields[next].tag.parents.has(entry.fields[marked].tag.name)
      or entry.fields[next].tag.parents.has(entry.fields[next - 1].tag.name)
  }

  claim not is_cleared(entry.fields, at)

  stays_open(entry, marked, at)
}

// A line isn't cleared if the nearest line above that could hold it is marked, whatever comes in
// between. A lesson field is let off, since its text is never printed.
pub proof fn marks_reach_past_other_lines(entry: Entry, marked: Size, at: Size) {
  require marked < at < entry.fields.size and entry.fields[marked].is_marked
  require entry.fields[at].tag.role != :lesson
  require entry.fields[at].tag.parents.has(entry.fields[marked].tag.name)
  require every between in marked + 1..at {
    not entry.fields[at].tag.parents.has(entry.fields[between].tag.name)
  }

  claim not is_cleared(entry.fields, at)
}

// Returns the standing of each of the entry's fields.
pub fn standings(entry: Entry) -> List<Standing> {
  claim result.size == entry.fields.size
  claim every at, standing in result { (standing == :public) == is_cleared(entry.fields, at) }

  // A marked headword restricts every line of its entry, wherever that line belongs.
  claim if entry.fields[0].is_marked {
    every standing in result { standing == :restricted }
  }

  var found = List<Standing>()
  for field in entry.fields {
    found.push(match field.place {
      _ if field.is_marked => :restricted
      :top => :public
      :under(parent) => found[parent]
      :unclear(_, _) => if might_be_beneath_mark(entry, field) { :restricted } else { :unclear }
    })
  }

  found
}

// Every field is beneath its entry's headword, even if its tag is only declared for another kind.
fn might_be_beneath_mark(entry: Entry, field: Field) -> Bool {
  entry.headword().is_marked
    or entry.fields.any(other => other.is_marked and field.tag.ancestors.has(other.tag.name))
}
