// Finds entered spellings, of one word or several, in a text. Only whole words ever match.
// A phrase is given as the keys of its words, from `alphabet.keys_of`.

pub type Phrases<T: Copy> {
  pub readonly values: Map<List<Text>, T> = Map(),
  beginnings: Set<List<Text>> = Set(),  // so that a search can stop as soon as nothing fits
}

// The words from `start` up to `end` are a phrase that has this value.
pub data Match<T> { start: Size, end: Size, value: T }

pub fn Phrases.new() -> Phrases<T> { Phrases {} }

pub fn Phrases.get(self, keys: [Text]) -> read T? { @values.get(keys) }

pub fn Phrases.put(edit self, keys: [Text], take value: T) {
  for length in 1..=keys.size { @beginnings.add(keys[..length]) }
  @values[keys] = value
}

// Returns every match, including those that overlap, in the order that they start.
pub fn Phrases.matches(self, keys: [Text]) -> List<Match<T>> {
  claim every found in result {
    found.start < found.end <= keys.size
      and @values.get(keys[found.start..found.end]) is some(value)
      and identical(value, found.value)
  }

  var found = List<Match<T>>()
  for start in 0..keys.size {
    for end in start + 1..=keys.size {
      if not @beginnings.has(keys[start..end]) { break }
      if @values.get(keys[start..end]) is some(value) { found.push(Match { start, end, value }) }
    }
  }

  found
}
