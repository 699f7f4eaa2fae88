// A review's checks of an entry's headword, meanings and lessons. These flag a line, but never
// leave one out.
part of review

fn Review.check_entry(edit self, entry: Entry, alphabet: Alphabet) {
  claim only_adds_flags(old self, self)
  claim has_written_meaning(entry) or is_flagged(@flags, entry.fields[0].line)

  headword = entry.headword()
  if not has_meaning(entry) { @flag(headword, "has no meaning") }

  // The code shows up a Latin letter that was typed for one that looks like it, such as D for Ꭰ.
  if alphabet.first_unknown(headword.text) is some(c) {
    @flag(
      headword,
      "has “{c}” (U+{Int(c).hex(4).upper_ascii()}), which isn't in the order of the letters",
    )
  }
}

// An empty meaning doesn't count, since it may be from a template that nobody filled in.
fn has_meaning(entry: Entry) -> Bool {
  claim result == has_written_meaning(entry)

  var in_meaning = List<Bool>()
  for at, field in entry.fields {
    invariant in_meaning.size == at
    invariant every i, is_in in in_meaning { is_in == is_in_meaning(entry.fields, i) }

    in_meaning.push(
      field.tag.role == :meaning or (field.place is :under(parent) and in_meaning[parent])
    )
    if in_meaning[at] and field.tag.role != :lesson and not field.text.is_empty() { return true }
  }

  false
}

// A word may be waiting for a lesson. But if only some of an entry's meanings have one, it was
// probably meant for them all.
fn Review.check_lessons(edit self, entry: Entry, standings: [Standing]) {
  claim only_adds_flags(old self, self)

  taught_in = lessons.of_fields(entry)
  has_lesson = taught_in.any(named => named is not none)
  for at, field in entry.fields {
    if field.tag.role == :lesson and lessons.parse(field.text) is none {
      @flag(field, "should be a lesson's number, or several with commas between them")
    }

    if field.tag.role == :meaning
        and standings[at] == :public
        and has_lesson
        and taught_in[at] is none {
      @flag(
        field,
        "has no lesson, though another meaning has; an empty lesson line says that's intended",
      )
    }
  }
}
