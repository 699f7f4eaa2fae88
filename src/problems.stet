// Something that the writers need to look at, on one line of one of their files.
pub data Problem { line: Int, message: Text }

// A file that can't be understood, with everything that's wrong in it. Nothing is made from such a
// file, because a mistyped line may be the one that restricts the lines below it.
pub data Unreadable { problems: List<Problem> }

pub fn in_line_order(problems: [Problem]) -> List<Problem> {
  problems.sorted_by(problem => problem.line)
}

pub fn refuse_if_any(problems: [Problem]) {
  claim succeeds == problems.is_empty()

  if not problems.is_empty() { fail Unreadable { problems: in_line_order(problems) } }
}
