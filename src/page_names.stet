// The names that the published pages have.
import ./editions
import ./handouts { Handout }

// `edition` is none for a page of the full glossary.
pub data PageName { edition: Text?, lesson: Int }

pub fn of(handout: Handout) -> PageName {
  PageName { edition: handout.edition, lesson: handout.glossary.lesson }
}

pub fn PageName.text(self) -> Text {
  prefix = if @edition is some(edition) { "{edition}-" } else { "" }
  "{prefix}lesson-{@lesson}.html"
}

// Returns none unless publishing could have made this very name.
pub fn parse(name: Str) -> PageName? {
  (start, number) = (try name.strip_suffix(".html")).cut_last('-')
  edition = start.strip_suffix("-lesson")
  if edition is some(word) and not editions.is_name(word) { return none }

  page = PageName { edition, lesson: try (try number).parse_digits(10) }
  if page.text() == name { page } else { none }
}
