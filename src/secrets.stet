// The restricted headwords and forms, which another field could give away by using them.
import ./alphabet { Alphabet, keys_of, readings }
import ./entries { Entry }
import ./phrases { Phrases }
import ./restriction { Standing }

// Each spelling's value is a line on which it's restricted.
pub type Secrets { spellings: Phrases<Int> }

// A spelling that's also entered with no restriction is a different word, which may be shown.
pub fn Secrets.new(entries: [Entry], alphabet: Alphabet) -> Secrets {
  var allowed = Phrases<Int>()
  for (spelling, line) in spellings_with(:public, entries) {
    allowed.put(keys_of(alphabet.parts(spelling)), line)
  }

  var spellings = Phrases<Int>()
  for (spelling, line) in spellings_with(:restricted, entries) {
    keys = keys_of(alphabet.parts(spelling))
    if allowed.get(keys) is none { spellings.put(keys, line) }
  }

  Secrets { spellings }
}

fn spellings_with(wanted: Standing, entries: [Entry]) -> List<(Text, Int)> {
  var found = List<(Text, Int)>()
  for entry in entries {
    for at, standing in restriction.standings(entry) {
      field = entry.fields[at]
      if standing == wanted and field.is_spelling() {
        for spelling in take readings(field.text) { found.push((spelling, field.line)) }
      }
    }
  }

  found
}

// Returns the line of the first restricted spelling that the text uses.
pub fn Secrets.used_in(self, text: Str, alphabet: Alphabet) -> Int? {
  for reading in readings(text) {
    if @spellings.matches(keys_of(alphabet.parts(reading))).first() is some(found) {
      return found.value
    }
  }

  none
}
