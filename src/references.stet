// Checks that a cross-reference leads to another entry.
part proofs/references

import ./alphabet { Alphabet }
import ./entries { Entry, Field }
import ./restriction { Standing }

// The field is a cross-reference, and no other entry has a headword or a form that's spelled so.
pub spec fn leads_nowhere(entries: [Entry], alphabet: Alphabet, own: Entry, field: Field) -> Bool {
  opaque

  target_key(field, alphabet) is some(key) and every other in entries {
    other.fields[0].line == own.fields[0].line or not has_spelling(other, alphabet, key)
  }
}

spec fn has_spelling(entry: Entry, alphabet: Alphabet, key: Text) -> Bool {
  any field in entry.fields { spelling_key(field, alphabet) == key }
}

// What a cross-reference may lead to.
pub type Index {
  pub readonly alphabet: Alphabet,
  pub readonly entries: ProofOnly<List<Entry>>,  // those that it was made from
  // Each headword and form, and the entries that have it, by the lines of their headwords.
  entered: Map<Text, Set<Int>>,
}

// As a claim on the type, this would make unrelated proofs assume that `phrase_key` returns.
pub spec fn Index.is_exact(self) -> Bool { is_index_of(@entered, @entries, @alphabet) }

pub fn Index.new(entries: [Entry], alphabet: Alphabet) -> Index {
  claim identical(result.alphabet, alphabet) and identical(result.entries, entries)
  claim result.is_exact()

  Index { alphabet, entries: proof_only(entries), entered: entered_spellings(entries, alphabet) }
}

// Says what's wrong, if the field is a cross-reference that leads nowhere.
pub fn Index.objection(self, own: Entry, field: Field, standing: Standing) -> Text? {
  proved require @is_exact()
  claim (result is not none) == leads_nowhere(@entries, @alphabet, own, field)

  proof index_finds_broken_references(@entered, @entries, @alphabet, own, field)
  key = try target_key(field, @alphabet)

  // Flags are often printed along with a glossary, so they don't quote restricted text.
  word = if standing == :restricted { "a word" } else { "“{field.text}”" }
  lines = @entered.get(key) else return "refers to {word}, but no entry has that headword or form"
  if lines.size == 1 and lines.has(own.headword().line) { return "refers to its own entry" }
  none
}

fn entered_spellings(entries: [Entry], alphabet: Alphabet) -> Map<Text, Set<Int>> {
  claim is_index_of(result, entries, alphabet)

  var entered = Map<Text, Set<Int>>()
  for done, entry in entries {
    for at, field in entry.fields {
      invariant has_only_spellings(entered, entries, alphabet)
      invariant every earlier in entries[..done] {
        every other in earlier.fields { is_indexed(entered, alphabet, earlier, other) }
      }

      invariant every other in entry.fields[..at] { is_indexed(entered, alphabet, entry, other) }

      if spelling_key(field, alphabet) is some(key) {
        entered.get_or_insert(key, Set()).add(entry.headword().line)
      }
    }
  }

  entered
}

// What a headword or a form is looked up by.
fn spelling_key(field: Field, alphabet: Alphabet) -> Text? {
  claim (result is none) == (field.tag.role is not :headword | :form or field.text.is_empty())
  claim if result is some(key) { key == alphabet.phrase_key(field.text) }

  if field.is_spelling() { alphabet.phrase_key(field.text) } else { none }
}

// What a cross-reference looks up.
fn target_key(field: Field, alphabet: Alphabet) -> Text? {
  claim (result is none) == (field.tag.role != :reference or field.text.is_empty())
  claim if result is some(key) { key == alphabet.phrase_key(field.text) }

  if field.tag.role != :reference or field.text.is_empty() { return none }
  alphabet.phrase_key(field.text)
}
