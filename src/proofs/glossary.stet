// The terms and steps that the glossaries' claims are proved with.
part of glossary

spec fn all_contents(fields: [Field], left_out: Set<Int>, lesson: Lesson, at: Int) -> Contents {
  Contents {
    has_text: holds_text(fields, left_out, at),
    has_meaning: holds_meaning(fields, at),
    has_meaning_in_lesson: holds_due(fields, left_out, lesson, at),
  }
}

spec fn is_child(fields: [Field], child: Int, at: Int) -> Bool {
  0 <= at < child < fields.size and fields[child].place is :under(parent) and parent == at
}

// What's at or beneath the field's children, counting only those from `first` on.
spec fn children_contents(
  fields: [Field],
  left_out: Set<Int>,
  lesson: Lesson,
  at: Int,
  first: Int,
) -> Contents {
  Contents {
    has_text: any child in first..fields.size {
      is_child(fields, child, at) and holds_text(fields, left_out, child)
    },
    has_meaning: any child in first..fields.size {
      is_child(fields, child, at) and holds_meaning(fields, child)
    },
    has_meaning_in_lesson: any child in first..fields.size {
      is_child(fields, child, at) and holds_due(fields, left_out, lesson, child)
    },
  }
}

proof fn contents_add_up(fields: [Field], left_out: Set<Int>, lesson: Lesson, at: Size) {
  require at < fields.size
  claim holds_text(fields, left_out, at)
    == (has_own_text(fields, left_out, at)
      or children_contents(fields, left_out, lesson, at, at + 1).has_text)
  claim holds_meaning(fields, at)
    == (fields[at].tag.role == :meaning
      or children_contents(fields, left_out, lesson, at, at + 1).has_meaning)
  claim holds_due(fields, left_out, lesson, at)
    == (is_due(fields, left_out, lesson, at)
      or children_contents(fields, left_out, lesson, at, at + 1).has_meaning_in_lesson)

  prove every below in 0..fields.size {
    is_within(fields, below, at)
      == (below == at or any child in at + 1..fields.size {
        is_child(fields, child, at) and is_within(fields, below, child)
      })
  }
}

proof fn shown_with_what_is_above(fields: [Field], left_out: Set<Int>, below: Int, at: Int) {
  require is_within(fields, below, at) and may_show(fields, left_out, below)
  decreases max(below, 0)
  claim may_show(fields, left_out, at)

  if below != at and fields[below].place is :under(parent) {
    shown_with_what_is_above(fields, left_out, parent, at)
  }
}

proof fn text_holders_may_show(fields: [Field], left_out: Set<Int>, at: Int) {
  claim if holds_text(fields, left_out, at) { may_show(fields, left_out, at) }

  prove every below in 0..fields.size {
    if is_within(fields, below, at) and has_own_text(fields, left_out, below) {
      may_show(fields, left_out, at)
    }
  } by {
    shown_with_what_is_above(fields, left_out, below, at)
  }
}

proof fn holders_may_show(fields: [Field], left_out: Set<Int>, lesson: Lesson, at: Size) {
  claim if holds_text(fields, left_out, at) or holds_due(fields, left_out, lesson, at) {
    may_show(fields, left_out, at)
  }

  prove every below in 0..fields.size {
    if is_within(fields, below, at) and is_due(fields, left_out, lesson, below) {
      may_show(fields, left_out, at)
    }
  } by {
    shown_with_what_is_above(fields, left_out, below, at)
  }
}

spec fn teaches(entry: Entry, lesson: Lesson) -> Bool {
  any at in 0..entry.fields.size { is_taught_in(entry.fields, at, lesson) }
}

spec fn is_rising(positions: [Size]) -> Bool {
  every i in 1..positions.size { positions[i - 1] < positions[i] }
}

// The positions are in order, and include those of all the entries that have the lesson.
spec fn lists_entries(entries: [Entry], lesson: Lesson, positions: [Size]) -> Bool {
  is_rising(positions)
    and every position in positions { position < entries.size }
    and every position, entry in entries {
      if teaches(entry, lesson) { positions.has(position) }
    }
}

proof fn only_taught_entries_belong(entry: Entry, left_out: Set<Int>, lesson: Lesson) {
  claim every at in 0..entry.fields.size {
    if belongs(entry.fields, left_out, lesson, at) { teaches(entry, lesson) }
  }
}

proof fn due_meanings_belong(fields: [Field], left_out: Set<Int>) {
  claim every at in 0..fields.size {
    every lesson: Lesson {
      if is_due(fields, left_out, lesson, at) { belongs(fields, left_out, lesson, at) }
    }
  }

  prove every at in 0..fields.size {
    is_within(fields, at, at)
      and (not holds_text(fields, left_out, at) or may_show(fields, left_out, at))
  } by {
    text_holders_may_show(fields, left_out, at)
  }
}
