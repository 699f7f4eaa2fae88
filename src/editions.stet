// The editions that the settings declare: the tags that each one shows, and the writers' wording.
import unicode
import ./alphabet { visible }
import ./declarations { Wording, refuse }
import ./lines { Line }
import ./tags { Hierarchy }

// Where some wording is printed.
pub type Slot = title | heading | label(tag: Text)

pub data Edition { name: Text, tags: Set<Text>, wordings: Map<Slot, Wording> = Map() }

pub fn Edition.wording(self, slot: Slot) -> Text? { @wordings.get(slot)?.text }

// The edition's labels, by their tags' names.
pub fn Edition.labels(self) -> Map<Text, Text> {
  claim every tag: Text { result.get(tag) == @wordings.get(:label(tag))?.text }

  var labels = Map<Text, Text>()
  for slot, wording in @wordings {
    invariant every name: Text {
      labels.get(name)
        == if _rest.has(:label(name)) { none } else { @wordings.get(:label(name))?.text }
    }

    if slot is :label(tag) { labels[tag] = wording.text }
  }

  labels
}

// A name has no hyphen, so it can be told from the rest of a page's name.
pub fn is_name(word: Str) -> Bool {
  not word.is_empty() and word.chars.all(c => c is 'a'..='z' | '0'..='9')
}

// Adds an edition from a declaration such as `pupils fm xv`.
pub fn declare(edit editions: List<Edition>, declaration: Str, hierarchy: Hierarchy) {
  (name, listed) = first_word(declaration)
  if not is_name(name) {
    refuse("expected a name of a–z and 0–9, and then any tags, as in: pupils fm xv")
  }

  if editions.any(edition => edition.name == name) {
    refuse("the edition “{name}” is already declared")
  }

  tags = Set.of(unicode.words(listed).map(word => hierarchy.declared(word).name))
  editions.push(Edition { name, tags })
}

// Reads a \title, \label or \heading line.
pub fn add_wording(edit editions: List<Edition>, line: Line, hierarchy: Hierarchy) {
  (name, after_name) = first_word(line.text)
  if name.is_empty() { refuse("expected an edition's name, and then your wording") }

  edit edition = editions.first_where(each => each.name == name)
    else refuse("the edition “{name}” has to be declared above this line")
  (slot, text): (Slot, Str) = match line.tag {
    "title" => (:title, after_name)
    "heading" => (:heading, after_name)
    else => {
      (tag, after_tag) = first_word(after_name)
      if tag.is_empty() {
        refuse("expected a tag after the edition's name, and then your wording")
      }

      (:label(hierarchy.declared(tag).name), after_tag)
    }
  }

  if unicode.trim(visible(text)).is_empty() {
    refuse("expected your wording at the end of the line")
  }

  if edition.wordings.get(slot) is some(earlier) {
    refuse("this \\{line.tag} is already given on line {earlier.line}")
  }

  edition.wordings[slot] = Wording { line: line.number, line_tag: line.tag, text }
}

// Returns the first word, and the rest as it was typed.
fn first_word(text: Str) -> (Str, Str) {
  (word, rest) = unicode.split_prefix_where(text, c => not c.is_space())
  (word, unicode.trim(rest))
}
