// Draws settings and word lists such as the writers might type, mistakes and all. A test that uses
// one can tell what each line means without asking the program.
import random { Rng }
import ./tags { Role }

// The cases are in the drafts' order, which isn't Unicode's. Some are the start of others.
pub table Word | text: Str | small: Str {
  a            | "Ꭰ"       | "ꭰ"
  ama          | "ᎠᎹ"      | "Ꭰꮉ"
  mv           | "Ᏽ"       | "ᏽ"
  mvna         | "ᏵᎾ"      | "Ᏽꮎ"
  na           | "Ꮎ"       | "ꮎ"
  nama         | "ᎾᎹ"      | "ꮎꮉ"
}

// Every tag that a draft declares, with the parents that are drawn from. Its first one is usual.
pub table Kind | role: Role   | label: Str | choices: Str {
  lx           | :headword    | ""         | ""
  hw           | :headword    | ""         | ""
  ps           | :note        | "Use"      | "lx hw"
  ge           | :meaning     | ""         | "lx hw ps"
  sn           | :meaning     | "Sense"    | "ge lx ps"
  ls           | :lesson      | ""         | "ge lx sn hw"
  xv           | :example     | ""         | "ge sn lx"
  xe           | :translation | ""         | "xv ge"
  fm           | :form        | "Form"     | "lx ge sn xv"
  cf           | :reference   | "See also" | "lx ge sn hw"
  nt           | :note        | "Note"     | "xv ge lx xe fm cf"
  el           | :note        | "Elders"   | "ge lx xv"
}

// `words` has the Cherokee words in the text, and `lessons` is none if it isn't a list of numbers.
pub data Typed { kind: Kind, is_marked: Bool, text: Text, words: List<Word>, lessons: List<Int>? }

pub data Draft {
  parents: Map<Kind, List<Kind>>,
  restricted: Set<Kind>,
  lines: List<Typed>,
  label_words: Map<Kind, Word> = Map(),  // These tags have a Cherokee word in their labels.
}

pub fn Draft.new(seed: u64) -> Draft {
  var rng = random.new(seed), draft = Draft { parents: Map(), restricted: Set(), lines: [] }
  for kind in Kind.all {
    choices = kind.choices.words().filter_map(name => Kind.from_name(name))
    var parents = List<Kind>()
    for at, choice in choices {
      if rng.below(8) < (if at == 0 { 7 } else { 5 }) { parents.push(choice) }
    }

    draft.parents[kind] = if parents.is_empty() { copy choices.first_items(1) } else { parents }
    if kind == :el or rng.below(30) == 0 { draft.restricted.add(kind) }
  }

  for _ in 0..=rng.below(4) { draft.add_entry(edit rng) }
  for kind in Kind.all {
    if rng.below(4) == 0 { draft.label_words[kind] = pick(edit rng, Word.all) }
  }

  draft
}

// Most lines are ones that could go under a recent line, and the rest could be anything.
fn Draft.add_entry(edit self, edit rng: Rng) {
  var kinds: List<Kind> = [if rng.below(8) == 0 { :hw } else { :lx }]
  if rng.below(2) == 0 { kinds.push(:ls) }

  for _ in 0..rng.below(14) {
    above = if rng.below(4) == 0 { kinds[0] } else { pick(edit rng, kinds.last_items(3)) }
    fitting = Kind.all.filter(kind => @parents[kind].has(above))
    others = if fitting.is_empty() or rng.below(10) == 0 { copy Kind.all[2..] } else { fitting }

    // Meanings, examples and lessons are the commonest.
    kinds.push(pick(edit rng, others + others.filter(kind => kind is :ge | :xv | :ls)))
  }

  for kind in kinds { @lines.push(draw_line(edit rng, kind, @lines.size + 1)) }
}

fn pick<T: Copy>(edit rng: Rng, choices: [T]) -> T { choices[rng.below(choices.size)] }

fn draw_line(edit rng: Rng, kind: Kind, number: Int) -> Typed {
  var line = Typed { kind, is_marked: rng.below(12) == 0, text: "", words: [], lessons: [] }
  if kind.role != :headword and rng.below(10) == 0 { return line }

  if kind.role == :lesson {
    if rng.below(12) == 0 { return Typed { ..line, text: "soon", lessons: none } }

    lessons = List.filled_by(1 + rng.below(2), _ => pick(edit rng, [0, 2, 10]))
    return Typed { ..line, text: lessons.map(lesson => "{lesson}").join(", "), lessons }
  }

  is_spelling = kind.role is :headword | :form | :reference
  count = match kind.role {
    _ if is_spelling => pick(edit rng, [1, 1, 1, 2])
    :example => 1 + rng.below(4)
    else => pick(edit rng, [0, 0, 0, 1])
  }

  line.words = List.filled_by(count, _ => pick(edit rng, Word.all))
  line.text =
    line.words.map(word => if rng.below(6) == 0 { word.small } else { word.text }).join(" ")

  // The number tells the line from all the others.
  if not is_spelling { line.text.add("<{number}>") }
  line
}

pub fn Draft.label(self, kind: Kind) -> Text {
  if @label_words.get(kind) is some(word) { "As in {word.text}" } else { kind.label }
}

// The order comes first, and then a line for each tag.
pub fn Draft.settings(self) -> Text {
  var out = "\\order Ꭰ Ꮉ Ᏽ Ꮎ\n"
  for kind, parents in @parents {
    restricted = if @restricted.has(kind) { "restricted " } else { "" }
    under = if parents.is_empty() {
      ""
    } else {
      " under " + parents.map(each => each.name).join(" ")
    }

    out.add("\\tag {kind.name} {restricted}{kind.role.name}{under}: {@label(kind)}\n")
  }

  out
}

pub fn Draft.word_list(self) -> Text {
  @lines
    .map(line => "\\{line.kind.name}{if line.is_marked { "!" } else { "" }} {line.text}\n")
    .join("")
}

// Some wording for an edition. `line` counts from the edition's own line in the settings.
pub data Phrase { line: Int, text: Text, word: Word }

// An edition named "some", as the writers have it in mind, and the lines that declare it.
pub data Plan {
  shown: Set<Kind>,
  title: Phrase? = none,
  heading: Phrase? = none,
  labels: Map<Kind, Phrase> = Map(),
  settings: Text,
}

pub fn Plan.new(seed: u64) -> Plan {
  var rng = random.new(~seed), shown = List<Kind>()
  for kind in Kind.all {
    if rng.below(4) < (if kind == :xv { 3 } else { 2 }) { shown.push(kind) }
  }

  names = shown.map(kind => kind.name).join(" ")
  var plan = Plan { shown: Set.of(shown), settings: "\\edition some {names}\n" }
  for kind in Kind.all {
    if rng.below(3) == 0 {
      plan.labels[kind] = plan.add_phrase(edit rng, "label some {kind.name}")
    }
  }

  if rng.below(4) != 0 { plan.heading = plan.add_phrase(edit rng, "heading some") }
  if rng.below(4) != 0 { plan.title = plan.add_phrase(edit rng, "title some") }
  plan
}

fn Plan.add_phrase(edit self, edit rng: Rng, start: Str) -> Phrase {
  (line, word) = (@settings.lines().size, pick(edit rng, Word.all))
  text = "{word.text} <&{line}>"
  @settings.add("\\{start} {text}\n")
  Phrase { line, text, word }
}
