import ./samples { entries_of, typed }
import ./setup
import ./word_list

// Describes each place after the headword's: "1" is under field 1, and "1|2?" is unclear.
fn describe(entry: Entry) -> Text {
  entry.fields[1..]
    .map(field => match field.place {
      :top => "top"
      :under(parent) => "{parent}"
      :unclear(_, candidates) => candidates.map(at => "{at}").join("|") + "?"
    })
    .join(" ")
}

fn places(short: Str) -> Text { describe(entries_of("lx ᎠᎹ; {short}")[0]) }

test "a meaning ends where the next begins" {
  expect places("ge a; xv 1; xe 1; xv 2; xe 2; ge b; xv 3; xe 3") == "0 1 2 1 4 0 6 7"
}

test "a tag with several parents goes under the innermost that's open" {
  expect places("nt; ge a; nt; xv 1; nt; ls 1; ph; nt") == "0 0 2 2 4 2 0 0"
}

test "an example after a list of meanings could belong to any of them" {
  expect places("ge a; ge b; ge c; xv 1; xe 1; xv 2") == "0 0 0 1|2|3? 4 1|2|3?"
  expect places("ge a; xv 1; ge b; ge c; xv 2") == "0 1 0 0 3|4?"
}

test "any line under the first meaning, even an empty one, settles it" {
  expect places("ge a; {each("ls 1", "xv", "nt")}; ge b; xv 1") == "0 1 0 3"
}

test "a translation after a list of examples is unclear too" {
  expect places("ge a; xv 1; xv 2; xe 1; xe 2") == "0 1 1 2|3? 2|3?"
}

test "an example that's cut off goes back to the only meaning" {
  expect places("ge a; ph; xv 1; xe 1; ls 1") == "0 0 1 3 1"
  expect places("ge a; xv 1; ph; xe 1") == "0 1 0 2"
}

test "an example that's cut off from two meanings is unclear" {
  expect places("ge a; ls 1; ge b; ph; xv 1") == "0 1 0 0 1|3?"
}

test "an example before the meanings is unclear" {
  expect places("xv 1; xe 1; ge a; ge b") == "? 1 0 0"
}

test "a translation never goes back to another meaning's example" {
  expect places("ge a; xv 1; ge b; xe 2") == "0 1 0 ?"
  expect places("ge a; xv 1; ge b; ph; xe 2") == "0 1 0 0 2?"
}

test "the grouping follows whatever hierarchy is declared" {
  declared = typed(
    "tag w headword; tag ps note under w; tag sn meaning under ps; tag d note under sn"
      + "; tag ex example under sn; tag unit lesson under w; order a"
  )
  words = typed("w a; ps noun; sn 1; d x; ex 1; ps verb; sn 2; ex 2; unit 1; ex 3")
  expect describe(word_list.read(words, setup.read(declared))[0]) == "0 1 2 2 0 5 6 0 2|6?"
}

test "a walk lists each field once, after its parent" {
  steps = entries_of("lx ᎠᎹ; ge a; ph; xv 1; xe 1")[0].walk()
  expect steps.map(step => (step.at, step.depth)) == [(0, 0), (1, 1), (3, 2), (4, 3), (2, 1)]
}
