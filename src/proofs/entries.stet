// The steps that show why a walk misses no field.
part of entries

spec fn shown_under(field: Field) -> Size {
  if field.place is :under(parent) { parent } else { 0 }
}

proof fn reaches_all(fields: [Field], steps: [Step], at: Size) {
  require at < fields.size and has_step(steps, 0)
  require every child in 1..fields.size {
    shown_under(fields[child]) < child
      and (not has_step(steps, shown_under(fields[child])) or has_step(steps, child))
  }

  decreases at
  claim has_step(steps, at)

  if at > 0 { reaches_all(fields, steps, shown_under(fields[at])) }
}
