import ./samples { entries_of }

// Gives each field's standing by its first letter.
fn initials(short: Str) -> Text {
  standings(entries_of(short)[0]).map(standing => standing.name[..1]).join(" ")
}

test "a mark covers its field and all beneath it, and no more" {
  expect initials("lx Ꭰ; ge! a; xv 1; xe 1; nt; ls 1; ge b; xv 2") == "p r r r r r p p"
  expect initials("lx Ꭰ; ge a; xv! 1; xe 1; xv 2; xe! 2; ls 1") == "p p r r p r p"
  expect initials("lx! Ꭰ; ph; ge a; xv 1") == "r r r r"
}

test "a note stays with a marked example, though it could go under the meaning or the headword" {
  expect initials("lx Ꭰ; ls 1; ge a; xv! 1; nt") == "p p p r r"
  expect initials("lx Ꭰ; ls 1; ge a; xv! 1; xe 1; nt; nt; xv 2; nt") == "p p p r r r r p p"
}

test "a tag that's declared restricted needs no mark" {
  expect initials("lx Ꭰ; ge a; el story; xv 1") == "p p r p"
}

test "an example that goes back to a restricted meaning is restricted" {
  expect initials("lx Ꭰ; ge! a; ph; xv 1; xe 1; nt") == "p r p r r r"
}

test "an unclear example is held back, and is restricted if either meaning is" {
  expect initials("lx Ꭰ; el; ge a; ge b; xv 1; xe 1") == "p r p p u u"
  expect initials("lx Ꭰ; ge! a; ge b; xv 1; xe 1") == "p r p r r"
  expect initials("lx Ꭰ; xv 1; ge a; ge! b") == "p r p r"
}

test "a field that's cut off from a marked one doesn't escape to the field above them both" {
  expect initials("lx Ꭰ; ge! a; ph; {each("nt", "fm", "cf")}") == "p r p r"
  expect initials("lx Ꭰ; ge a; xv! 1; xe 1; ls 1; nt") == "p p r r p r"
  expect initials("lx Ꭰ; ge! a; ge b; ph; nt") == "p r p p r"
  expect initials("lx Ꭰ; ge a; xv; ge! b; ph; xv 1; fm") == "p p p r p r r"
}
