// The restricted headwords and forms, which another field could give away by using them.
import ./alphabet { Alphabet }
import ./entries { Entry }
import ./phrases { Phrases }
import ./restriction { Standing }

// Each spelling's value is a line on which it's restricted.
pub type Secrets { spellings: Phrases<Int> }

// A spelling that's also entered with no restriction is a different word, which may be shown.
pub fn Secrets.new(entries: [Entry], alphabet: Alphabet) -> Secrets {
  public = spellings_with(:public, entries, alphabet)
  var allowed = Phrases<Int>()
  for (parts, line) in public { allowed.put(parts, line) }

  var spellings = Phrases<Int>()
  for (parts, line) in spellings_with(:restricted, entries, alphabet) {
    if allowed.get(parts) is none { spellings.put(parts, line) }
  }

  Secrets { spellings }
}

fn spellings_with(
  wanted: Standing,
  entries: [Entry],
  alphabet: Alphabet,
) -> List<(List<Str>, Int)> {
  var found = List<(List<Str>, Int)>()
  for entry in entries {
    for at, standing in restriction.standings(entry) {
      field = entry.fields[at]
      if standing == wanted and field.is_spelling() {
        found.push((alphabet.parts(field.text), field.line))
      }
    }
  }

  found
}

// Returns the line of the first restricted spelling that the text uses.
pub fn Secrets.used_in(self, text: Str, alphabet: Alphabet) -> Int? {
  @spellings.matches(alphabet.parts(text)).first()?.value
}
