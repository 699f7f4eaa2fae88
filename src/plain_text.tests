import ./handouts
import ./samples { entries_of, sample_setup }

test "the translation of an empty example isn't printed as that of the example before" {
  entries = entries_of("lx Ꭰ; ls 1; ge a; xv Ꭰ; xe first; xv; xe second")
  expect handouts.for_each_lesson(entries, Set(), sample_setup().alphabet).map(glossary_text)
    == ["Lesson 1\n========\n\nᎠ\n  • a\n    Ꭰ\n      first\n    —\n      second\n"]
}
