// Keeps the restricted words out of the tags' labels, and the editions' titles, labels and
// headings.
import ./editions { Edition, Slot, Wording }
import ./problems { Problem }
import ./secrets { Secrets }
import ./setup { Setup }
import ./tags { Label }

// The labels are the full glossary's, by their tags' names. The flags are on lines of the settings.
pub data Screened { labels: Map<Text, Text>, editions: List<Edition>, flags: List<Problem> }

// `kept` has the edition's name and tags, and just the wording in which no restricted word is
// found. The rest is flagged.
spec fn is_screened(edition: Edition, secrets: Secrets, kept: Edition, flags: [Problem]) -> Bool {
  kept.name == edition.name
    and kept.tags == edition.tags
    and every slot, wording in kept.wordings {
      edition.wordings.get(slot) == wording and not gives_away(secrets, wording.text)
    }
    and every slot, wording in edition.wordings {
      is_dealt_with(secrets, slot, wording, kept, flags)
    }
}

spec fn is_dealt_with(
  secrets: Secrets,
  slot: Slot,
  wording: Wording,
  kept: Edition,
  flags: [Problem],
) -> Bool {
  if gives_away(secrets, wording.text) {
    any flag in flags { flag.line == wording.line }
  } else {
    kept.wordings.has(slot)
  }
}

// `kept` is the label that was given, unless a restricted word is found in it, and then it's
// flagged. Otherwise it's the role's own, unless one is found in that too.
spec fn is_label_screened(label: Label, secrets: Secrets, kept: Text?, flags: [Problem]) -> Bool {
  if label.given is some(text) and not gives_away(secrets, text) { return kept == text }

  (label.given is none or any flag in flags { flag.line == label.line })
    and if gives_away(secrets, label.default) { kept is none } else { kept == label.default }
}

spec fn gives_away(secrets: Secrets, text: Str) -> Bool { secrets.used_in(text) is not none }

// Returns the labels and the editions without any wording that uses a restricted word, and a flag
// for each that the writers gave.
pub fn screen(declared: Setup, secrets: Secrets) -> Screened {
  claim result.editions.size == declared.editions.size
  claim every i, edition in declared.editions {
    is_screened(edition, secrets, result.editions[i], result.flags)
  }

  claim every tag, label in declared.hierarchy.labels {
    is_label_screened(label, secrets, result.labels.get(tag), result.flags)
  }

  // No label prints a restricted word, wherever it came from.
  claim every _, text in result.labels { not gives_away(secrets, text) }

  var flags = List<Problem>(), editions = List<Edition>()
  labels = screened_labels(declared.hierarchy.labels, secrets, edit flags)
  for edition in declared.editions {
    invariant every i, kept in editions { is_screened(declared.editions[i], secrets, kept, flags) }

    editions.push(screened(edition, secrets, edit flags))
  }

  Screened { labels, editions, flags: problems.in_line_order(flags) }
}

fn screened_labels(
  labels: Map<Text, Label>,
  secrets: Secrets,
  edit flags: List<Problem>,
) -> Map<Text, Text> {
  claim every _, text in result { not gives_away(secrets, text) }
  claim every tag, label in labels { is_label_screened(label, secrets, result.get(tag), flags) }

  var kept = Map<Text, Text>()
  for tag, label in labels {
    if label.given is some(text) {
      line = secrets.used_in(text) else {
        kept[tag] = text
        continue
      }

      flags.push(flag_on(label.line, "tag", line))
    }

    if secrets.used_in(label.default) is none { kept[tag] = label.default }
  }

  kept
}

fn screened(edition: Edition, secrets: Secrets, edit flags: List<Problem>) -> Edition {
  claim is_screened(edition, secrets, result, flags) and (old flags).is_prefix_of(flags)

  var kept = Edition { name: edition.name, tags: edition.tags }
  for slot, wording in edition.wordings {
    invariant every other, done in kept.wordings {
      edition.wordings.get(other) == done and not gives_away(secrets, done.text)
    }

    invariant every other, done in edition.wordings {
      _rest.has(other) or is_dealt_with(secrets, other, done, kept, flags)
    }

    if secrets.used_in(wording.text) is some(line) {
      flags.push(flag_on(wording.line, slot.tag(), line))
    } else {
      kept.wordings[slot] = wording
    }
  }

  kept
}

fn flag_on(line: Int, tag: Str, word_line: Int) -> Problem {
  Problem {
    line,
    message: "\\{tag} uses the restricted word on line {word_line} of the word list; reword it",
  }
}
