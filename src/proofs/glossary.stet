// The terms and steps that the glossaries' claims are proved with.
part of glossary

proof fn kept_with_parent(fields: [Field], left_out: Set<Int>, at: Size) {
  require at < fields.size
  claim is_kept(fields, left_out, at)
    == (not left_out.has(fields[at].line)
      and (fields[at].place is not :under(parent)
        or parent >= at
        or is_kept(fields, left_out, parent)))

  prove is_within(fields, at, at)

  if fields[at].place is :under(parent) and parent < at {
    prove every above in 0..fields.size {
      is_within(fields, at, above) == (above == at or is_within(fields, parent, above))
    }
  }
}
