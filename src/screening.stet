// Keeps the restricted words out of the editions' titles, labels and headings.
import ./alphabet { Alphabet }
import ./editions { Edition, Slot, Wording }
import ./entries { Entry }
import ./problems { Problem }
import ./secrets { Secrets }

// The flags are on lines of the settings.
pub data Screened { editions: List<Edition>, flags: List<Problem> }

// `kept` has the edition's name and tags, and just the wording in which no restricted word is
// found. The rest is flagged.
spec fn is_screened(
  edition: Edition,
  secrets: Secrets,
  alphabet: Alphabet,
  kept: Edition,
  flags: [Problem],
) -> Bool {
  kept.name == edition.name
    and kept.tags == edition.tags
    and every slot, wording in kept.wordings {
      edition.wordings.get(slot) == wording and not gives_away(secrets, alphabet, wording)
    }
    and every slot, wording in edition.wordings {
      is_dealt_with(secrets, alphabet, slot, wording, kept, flags)
    }
}

spec fn is_dealt_with(
  secrets: Secrets,
  alphabet: Alphabet,
  slot: Slot,
  wording: Wording,
  kept: Edition,
  flags: [Problem],
) -> Bool {
  if gives_away(secrets, alphabet, wording) {
    any flag in flags { flag.line == wording.line }
  } else {
    kept.wordings.has(slot)
  }
}

spec fn gives_away(secrets: Secrets, alphabet: Alphabet, wording: Wording) -> Bool {
  secrets.used_in(wording.text, alphabet) is not none
}

// Returns the editions without any wording that uses a restricted word, and a flag for each.
pub fn screen(declared: [Edition], entries: [Entry], alphabet: Alphabet) -> Screened {
  claim result.editions.size == declared.size
  claim every i, edition in declared {
    is_screened(edition, Secrets(entries, alphabet), alphabet, result.editions[i], result.flags)
  }

  // Gathering the restricted words takes a while in a long word list.
  if declared.is_empty() { return Screened { editions: [], flags: [] } }

  secrets = Secrets(entries, alphabet)
  var flags = List<Problem>(), editions = List<Edition>()
  for done, edition in declared {
    invariant editions.size == done
    invariant every i, kept in editions { is_screened(declared[i], secrets, alphabet, kept, flags) }

    editions.push(screened(edition, secrets, alphabet, edit flags))
  }

  Screened { editions, flags: problems.in_line_order(flags) }
}

fn screened(
  edition: Edition,
  secrets: Secrets,
  alphabet: Alphabet,
  edit flags: List<Problem>,
) -> Edition {
  claim is_screened(edition, secrets, alphabet, result, flags) and (old flags).is_prefix_of(flags)

  var kept = Edition { name: edition.name, tags: edition.tags }
  for slot, wording in edition.wordings {
    invariant every other, done in kept.wordings {
      edition.wordings.get(other) == done and not gives_away(secrets, alphabet, done)
    }

    invariant every other, done in edition.wordings {
      _rest.has(other) or is_dealt_with(secrets, alphabet, other, done, kept, flags)
    }

    if secrets.used_in(wording.text, alphabet) is some(line) {
      flags.push(Problem {
        line: wording.line,
        message: "\\{slot.tag()} uses the restricted word on line {line} of the word list; reword it",
      })
    } else {
      kept.wordings[slot] = wording
    }
  }

  kept
}
