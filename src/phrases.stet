// Finds entered spellings, of one word or several, in a text. Only whole words ever match.
import ./alphabet

pub type Phrases<T: Copy> {
  values: Map<List<Text>, T> = Map(),   // by the keys of each phrase's words
  beginnings: Set<List<Text>> = Set(),  // so that a search can stop as soon as nothing fits
}

// The words from `start` up to `end` are a phrase that has this value.
pub data Match<T> { start: Size, end: Size, value: T }

pub fn Phrases.new() -> Phrases<T> { Phrases {} }

fn keys_of(words: [Str]) -> List<Text> { words.map(word => alphabet.key(word)) }

pub fn Phrases.get(self, words: [Str]) -> read T? { @values.get(keys_of(words)) }

pub fn Phrases.put(edit self, words: [Str], take value: T) {
  keys = keys_of(words)
  for length in 1..=keys.size { @beginnings.add(keys[..length]) }
  @values[keys] = value
}

// Returns every match, including those that overlap, in the order that they start.
pub fn Phrases.matches(self, words: [Str]) -> List<Match<T>> {
  keys = keys_of(words)
  var found = List<Match<T>>()
  for start in 0..keys.size {
    for end in start + 1..=keys.size {
      if not @beginnings.has(keys[start..end]) { break }
      if @values.get(keys[start..end]) is some(value) { found.push(Match { start, end, value }) }
    }
  }

  found
}
