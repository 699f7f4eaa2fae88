// The declared hierarchy: what each tag means, and which tags it may be grouped under.
import unicode
import ./declarations { Wording, refuse }
import ./lines { Line }

pub table Role | default_label: Str {
  headword     | ""
  meaning      | ""
  example      | ""
  translation  | ""
  lesson       | ""
  form         | "Form"
  reference    | "See also"
  note         | "Note"
}

pub type Tag {
  pub readonly name: Text,
  pub readonly role: Role,
  pub readonly is_restricted: Bool,    // Whether every field with this tag is restricted.
  pub readonly parents: List<Text>,    // The tags that it may be directly under.
  pub readonly ancestors: List<Text>,  // The tags that it may be under at any depth.
}
  claim every parent in @parents { @ancestors.has(parent) }

// A tag's parents are declared before it, so the hierarchy has no cycles.
pub type Hierarchy {
  pub readonly tags: Map<Text, Frozen<Tag>> = Map(),
  // The labels that were given, by their tags' names. They're no part of a Tag, so that they can't
  // reach a glossary along with a field, before they've been screened.
  pub readonly labels: Map<Text, Wording> = Map(),
}

pub fn Hierarchy.new() -> Hierarchy { Hierarchy {} }

pub fn Hierarchy.find(self, name: Str) -> Frozen<Tag>? { @tags.get(name) }

// Returns the tag that a word in the settings names, and refuses one that isn't declared yet.
pub fn Hierarchy.declared(self, word: Str) -> Frozen<Tag> {
  name = name_in(word)
  @find(name) else refuse("\\{name} has to be declared above this line")
}

pub fn Hierarchy.has_role(self, role: Role) -> Bool { @tags.any((_, tag) => tag.role == role) }

// Adds a tag from a declaration such as `nt restricted note under lx ge: Teacher's note`.
pub fn Hierarchy.declare(edit self, declaration: Line) {
  (definition, label) = declaration.text.cut(':')
  words = unicode.words(definition)
  is_restricted = words.get(1) == "restricted"
  role_at = if is_restricted { 2 } else { 1 }
  role_name =
    words.get(role_at) else refuse("expected a tag and its role, as in: ge meaning under lx")
  roles = Role.all.map(role => role.name).join(", ")
  role = Role.from_name(role_name) else refuse("“{role_name}” isn't one of the roles: {roles}")

  check_name(words[0])
  name = name_in(words[0])
  if @tags.has(name) { refuse("\\{name} is already declared") }

  under = parent_words(role, words[role_at + 1..])
  parents = under.map(name_in)
  var ancestors = copy parents
  for word in under {
    parent = @declared(word)
    check_nesting(role, parent.role)
    for ancestor in parent.ancestors { ancestors.push_unique(ancestor) }
  }

  if label is some(text) {
    @labels[name] = Wording {
      line: declaration.number,
      line_tag: declaration.tag,
      text: unicode.trim(text),
    }
  }

  @tags[name] = Frozen.of(Tag { name, role, is_restricted, parents, ancestors })
}

// The settings may write a tag with its backslash or without.
fn name_in(word: Str) -> Text { word.trim_prefix(`\`) }

fn check_name(word: Str) {
  name = name_in(word)
  if name.is_empty() or not name.chars.all(lines.is_tag_character) {
    refuse("“{word}” can't be a tag; to restrict a tag, write “restricted” before its role")
  }
}

// Returns the words that name the parents, from those that follow the role.
fn parent_words(role: Role, words: [Str]) -> [Str] {
  if role == :headword {
    if not words.is_empty() {
      refuse("a headword is under nothing, so nothing may follow its role")
    }

    return []
  }

  if words is not ["under", _, ..] {
    refuse("expected “under” and one or more tags after the role")
  }

  for word in words[1..] { check_name(word) }
  words[1..]
}

fn check_nesting(role: Role, parent_role: Role) {
  if parent_role == :lesson { refuse("nothing can be under a lesson") }
  if role == :lesson and parent_role is not :headword | :meaning {
    refuse("a lesson can only be under a headword or a meaning")
  }
}
