// Keeps the restricted words out of the tags' labels, and the editions' titles, labels and
// headings.
import ./declarations { Wording }
import ./editions { Edition }
import ./problems { Problem }
import ./secrets { Secrets }
import ./setup { Setup }
import ./tags { Hierarchy, Role }

// The labels are the full glossary's, by their tags' names. The flags are on lines of the settings.
pub data Screened { labels: Map<Text, Text>, editions: List<Edition>, flags: List<Problem> }

// `kept` has just the wording in which no restricted word is found. The rest is flagged.
spec fn is_screened<K: Key + Copy>(
  given: Map<K, Wording>,
  secrets: Secrets,
  kept: Map<K, Wording>,
  flags: [Problem],
) -> Bool {
  every key, wording in kept {
    given.get(key) == wording and not gives_away(secrets, wording.text)
  }
    and every key, wording in given {
      if gives_away(secrets, wording.text) { is_flagged(flags, wording) } else { kept.has(key) }
    }
}

spec fn is_edition_screened(
  given: Edition,
  secrets: Secrets,
  kept: Edition,
  flags: [Problem],
) -> Bool {
  kept.name == given.name
    and kept.tags == given.tags
    and is_screened(given.wordings, secrets, kept.wordings, flags)
}

// `kept` is the label that was given, unless a restricted word is found in it, and then it's
// flagged. Otherwise it's the role's own, unless one is found in that too.
spec fn is_label_screened(
  given: Wording?,
  role: Role,
  secrets: Secrets,
  kept: Text?,
  flags: [Problem],
) -> Bool {
  if given is some(label) and not gives_away(secrets, label.text) { return kept == label.text }

  (given is not some(dropped) or is_flagged(flags, dropped))
    and if gives_away(secrets, role.default_label) {
      kept is none
    } else {
      kept == role.default_label
    }
}

spec fn is_flagged(flags: [Problem], wording: Wording) -> Bool {
  any flag in flags { flag.line == wording.line }
}

spec fn gives_away(secrets: Secrets, text: Str) -> Bool { secrets.used_in(text) is not none }

// Returns the labels and the editions without any wording that uses a restricted word, and a flag
// for each that the writers gave.
pub fn screen(declared: Setup, secrets: Secrets) -> Screened {
  claim result.editions.size == declared.editions.size
  claim every i, edition in declared.editions {
    is_edition_screened(edition, secrets, result.editions[i], result.flags)
  }

  claim every name, tag in declared.hierarchy.tags {
    is_label_screened(
      declared.hierarchy.labels.get(name),
      tag.role,
      secrets,
      result.labels.get(name),
      result.flags,
    )
  }

  // No label prints a restricted word, wherever it came from.
  claim every _, text in result.labels { not gives_away(secrets, text) }

  var flags = List<Problem>(), editions = List<Edition>()
  given = without_secrets(declared.hierarchy.labels, secrets, edit flags)
  labels = with_role_labels(given, declared.hierarchy, secrets)
  for edition in declared.editions {
    wordings = without_secrets(edition.wordings, secrets, edit flags)
    editions.push(Edition { ..edition, wordings })
  }

  Screened { labels, editions, flags: problems.in_line_order(flags) }
}

// Drops and flags each wording that uses a restricted word.
fn without_secrets<K: Key + Copy>(
  given: Map<K, Wording>,
  secrets: Secrets,
  edit flags: List<Problem>,
) -> Map<K, Wording> {
  claim is_screened(given, secrets, result, flags) and (old flags).is_prefix_of(flags)

  var kept = Map<K, Wording>()
  for key, wording in given {
    invariant every other, done in kept {
      given.get(other) == done and not gives_away(secrets, done.text)
    }

    invariant every other, done in given {
      _rest.has(other)
        or if gives_away(secrets, done.text) { is_flagged(flags, done) } else { kept.has(other) }
    }

    if secrets.used_in(wording.text) is some(line) {
      flags.push(Problem {
        line: wording.line,
        message: "\\{wording.line_tag} uses the restricted word on line {line} of the word list; reword it",
      })
    } else {
      kept[key] = wording
    }
  }

  kept
}

// A tag that has no label left gets its role's, unless that uses a restricted word too. The writers
// didn't type that one, so it isn't flagged.
fn with_role_labels(
  given: Map<Text, Wording>,
  hierarchy: Hierarchy,
  secrets: Secrets,
) -> Map<Text, Text> {
  claim every name, _ in result { hierarchy.tags.has(name) }
  claim every name, tag in hierarchy.tags {
    match given.get(name) {
      some(label) => result.get(name) == label.text
      none if gives_away(secrets, tag.role.default_label) => not result.has(name)
      none => result.get(name) == tag.role.default_label
    }
  }

  var labels = Map<Text, Text>()
  for name, tag in hierarchy.tags {
    if given.get(name) is some(label) {
      labels[name] = label.text
    } else if secrets.used_in(tag.role.default_label) is none {
      labels[name] = tag.role.default_label
    }
  }

  labels
}
