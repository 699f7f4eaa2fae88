// Keeps the restricted words out of the editions' titles, labels and headings.
import ./alphabet { Alphabet }
import ./editions { Edition }
import ./entries { Entry }
import ./problems { Problem }
import ./secrets { Secrets }

// The flags are on lines of the settings.
pub data Screened { editions: List<Edition>, flags: List<Problem> }

// Returns the editions without any wording that uses a restricted word, and a flag for each.
pub fn screen(declared: [Edition], entries: [Entry], alphabet: Alphabet) -> Screened {
  // Gathering the restricted words takes a while in a long word list.
  if declared.is_empty() { return Screened { editions: [], flags: [] } }

  secrets = Secrets(entries, alphabet)
  var flags = List<Problem>(), editions = List<Edition>()
  for edition in declared {
    editions.push(screened(edition, secrets, alphabet, edit flags))
  }

  Screened { editions, flags: problems.in_line_order(flags) }
}

fn screened(
  edition: Edition,
  secrets: Secrets,
  alphabet: Alphabet,
  edit flags: List<Problem>,
) -> Edition {
  var kept = Edition { name: edition.name, tags: edition.tags }
  for slot, wording in edition.wordings {
    if secrets.used_in(wording.text, alphabet) is some(line) {
      flags.push(Problem {
        line: wording.line,
        message: "\\{slot.tag()} uses the restricted word on line {line} of the word list; reword it",
      })
    } else {
      kept.wordings[slot] = wording
    }
  }

  kept
}
