// Works out the lessons that each part of an entry is taught in.
import unicode
import ./entries { Entry }

// Lessons are taught in the order of their numbers.
pub type Lesson = Int where it >= 0

// Reads the text of a lesson field, such as "3" or "1, 4".
pub fn parse(text: Str) -> List<Lesson>? {
  var found = List<Lesson>()
  for word in unicode.split_where(text, c => c.is_space() or c == ',') {
    if not word.is_empty() { found.push(try Lesson.of(try word.parse_digits(10))) }
  }

  found
}

// Returns the lessons of each field: those that are named directly under it, or else its parent's.
// It has none at all if no lesson field applies to it. One that's empty, restricted or isn't a
// number does apply, but names no lesson.
pub fn of_fields(entry: Entry) -> List<List<Lesson>?> {
  var found = List.filled<List<Lesson>?>(entry.fields.size, none)
  for field in entry.fields {
    if field.tag.role == :lesson and field.place is :under(parent) {
      var named = found[parent].take() else []
      if not field.is_marked and parse(field.text) is some(numbers) { named.extend(numbers) }
      found[parent] = named
    }
  }

  for at, field in entry.fields {
    if found[at] is none and field.place is :under(parent) { found[at] = found[parent] }
  }

  found
}
