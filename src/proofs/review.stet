// A term that a review's claims are proved with.
part of review

spec fn only_adds_flags(before: Review, after: Review) -> Bool {
  before.flags.is_prefix_of(after.flags) and identical(before.left_out, after.left_out)
}
