// Works out the lessons that each part of an entry is taught in.
import unicode
import ./entries { Entry, Field }

// Lessons are taught in the order of their numbers.
pub type Lesson = Int where it >= 0

// Reads the text of a lesson field, such as "3" or "1, 4".
pub fn parse(text: Str) -> List<Lesson>? {
  var found = List<Lesson>()
  for word in unicode.split_where(text, c => c.is_space() or c == ',') {
    if not word.is_empty() { found.push(try Lesson.of(try word.parse_digits(10))) }
  }

  found
}

// The lesson fields that are directly under the field name this lesson. If it has none, the same
// is asked of its parent.
pub spec fn is_taught_in(fields: [Field], at: Int, lesson: Lesson) -> Bool {
  decreases max(at, 0)

  if at < 0 or at >= fields.size { return false }
  if any field in fields { is_lesson_of(field, at) } {
    return any field in fields { is_lesson_of(field, at) and names(field, lesson) }
  }

  fields[at].place is :under(parent) and parent < at and is_taught_in(fields, parent, lesson)
}

spec fn is_lesson_of(field: Field, at: Int) -> Bool {
  field.tag.role == :lesson and field.place is :under(parent) and parent == at
}

spec fn names(field: Field, lesson: Lesson) -> Bool {
  not field.is_marked and parse(field.text) is some(numbers) and numbers.has(lesson)
}

pub spec fn has(named: List<Lesson>?, lesson: Lesson) -> Bool {
  named is some(numbers) and numbers.has(lesson)
}

// Returns the lessons of each field: those that are named directly under it, or else its parent's.
// It has none at all if no lesson field applies to it. One that's empty, restricted or isn't a
// number does apply, but names no lesson.
pub fn of_fields(entry: Entry) -> List<List<Lesson>?> {
  claim result.size == entry.fields.size
  claim every at, named in result {
    every lesson: Lesson { has(named, lesson) == is_taught_in(entry.fields, at, lesson) }
  }

  var found = List.filled<List<Lesson>?>(entry.fields.size, none)
  for done, field in entry.fields {
    invariant found.size == entry.fields.size
    invariant every at, named in found {
      (named is not none) == any other in entry.fields[..done] { is_lesson_of(other, at) }
    }

    invariant every at, named in found {
      every lesson: Lesson {
        has(named, lesson)
          == any other in entry.fields[..done] { is_lesson_of(other, at) and names(other, lesson) }
      }
    }

    if field.tag.role == :lesson and field.place is :under(parent) {
      var named = found[parent].take() else []
      if not field.is_marked and parse(field.text) is some(numbers) { named.extend(numbers) }
      found[parent] = named
    }
  }

  spec own = found
  for at, field in entry.fields {
    invariant found.size == entry.fields.size and every i in at..found.size { found[i] == own[i] }
    invariant every i in 0..at {
      every lesson: Lesson {
        has(found[i], lesson) == is_taught_in(entry.fields, i, lesson)
      }
    }

    if found[at] is none and field.place is :under(parent) { found[at] = found[parent] }
  }

  found
}
