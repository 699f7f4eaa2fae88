// A slow, plain reading of README.md and NOTES.md. It says what a draft's glossaries and flags
// should be, and calls none of the program's code.
import ./drafts { Draft, Kind, Phrase, Plan, Typed, Word }

// One line of a draft. Lines are known by their positions, and `entry` is that of the headword.
// `path` leads from the headword to this line. If its place is in doubt, `choices` has the earlier
// lines that might be its parent.
data Node { typed: Typed, entry: Int, path: List<Int>, choices: List<Int>?, is_marked: Bool }

pub type Model { draft: Draft, nodes: List<Node> = [] }

pub fn Model.new(draft: Draft) -> Model {
  var model = Model { draft }
  for at, typed in draft.lines {
    is_marked = typed.is_marked or draft.restricted.has(typed.kind)
    (above, choices) = model.place(typed.kind, is_marked)
    path = above + [at]
    model.nodes.push(Node { typed, entry: path[0], path, choices, is_marked })
  }

  model
}

fn Model.kind(self, at: Int) -> Kind { @nodes[at].typed.kind }

fn Model.may_hold(self, at: Int, kind: Kind) -> Bool { @draft.parents[kind].has(@kind(at)) }

fn Model.may_be_beneath(self, kind: Kind, above: Kind) -> Bool {
  @draft.parents[kind].any(parent => parent == above or @may_be_beneath(parent, above))
}

fn Model.lines(self) -> List<Int> { List.filled_by(@nodes.size, at => at) }

// Returns the path to where the next line goes, and its choices if that's in doubt.
fn Model.place(self, kind: Kind, is_marked: Bool) -> (List<Int>, List<Int>?) {
  if kind.role == :headword { return ([], none) }

  open = @nodes[@nodes.size - 1].path
  if open.last_where(at => @may_hold(at, kind)) is some(parent) {
    holders = @lines().filter(at => at >= parent and @may_hold(at, kind))
    marks = @lines().filter(at => at > parent and @nodes[at].is_marked)
    if holders.size > 1
        and marks.any(at => @may_be_beneath(kind, @kind(at)))
        and not is_marked
        and kind.role != :lesson {
      return (@nodes[parent].path, holders)
    }

    return @place_under(parent, kind)
  }

  scope = open.last_where(at => @may_be_beneath(kind, @kind(at))) else return ([open[0]], some([]))
  ended = @lines().filter(at => at > scope and @may_be_beneath(kind, @kind(at)))
  if ended.last() is some(last)
      and @may_hold(last, kind)
      and @nodes[last].path == @nodes[scope].path + ended
      and ended.all(at => @nodes[at].choices is none) {
    return @place_under(last, kind)
  }

  (@nodes[scope].path, ended.filter(at => @may_hold(at, kind)))
}

fn Model.place_under(self, parent: Int, kind: Kind) -> (List<Int>, List<Int>?) {
  in_a_row = @lines().filter(first => {
    first <= parent
      and @lines()[first..=parent].all(at => @may_hold(at, kind) and @are_alike(at, parent))
  })

  (@nodes[parent].path, if in_a_row.size > 1 { some(in_a_row) } else { none })
}

fn Model.are_alike(self, a: Int, b: Int) -> Bool {
  @nodes[a].entry == @nodes[b].entry
    and @kind(a).role == @kind(b).role
    and @above(a) == @above(b)
    and @nodes[a].choices == @nodes[b].choices
}

fn Model.above(self, at: Int) -> Int? { @nodes[at].path.get(@nodes[at].path.size - 2) }

fn Model.children(self, parent: Int) -> List<Int> {
  @lines().filter(at => @above(at) == parent and @nodes[at].choices is none)
}

// The line and all that's grouped beneath it.
fn Model.branch(self, top: Int) -> List<Int> { [top] + @children(top).flat_map(at => @branch(at)) }

fn Model.is_public(self, at: Int) -> Bool {
  @nodes[at].path.all(step => not @nodes[step].is_marked and @nodes[step].choices is none)
}

fn Model.is_restricted(self, at: Int) -> Bool {
  node = @nodes[at]
  if node.is_marked or @nodes[node.entry].is_marked { return true }
  if node.choices is none { return @above(at) is some(parent) and @is_restricted(parent) }

  @nodes.any(other => {
    other.entry == node.entry and other.is_marked and @may_be_beneath(@kind(at), other.typed.kind)
  })
}

// The lines that enter these words as a headword or a form.
fn Model.entering(self, words: [Word]) -> List<Int> {
  @lines().filter(at => @kind(at).role is :headword | :form and @nodes[at].typed.words == words)
}

// Every run of the words that includes the one at `at`.
fn runs_through(words: [Word], at: Int) -> List<List<Word>> {
  var runs = List<List<Word>>()
  for start in 0..=at {
    for end in at + 1..=words.size { runs.push(copy words[start..end]) }
  }

  runs
}

fn Model.is_secret(self, words: [Word]) -> Bool {
  entered = @entering(words)
  entered.any(line => @is_restricted(line)) and not entered.any(line => @is_public(line))
}

fn Model.is_left_out(self, at: Int) -> Bool {
  words = @nodes[at].typed.words
  for position in 0..words.size {
    for run in runs_through(words, position) {
      if @is_secret(run) and not @is_restricted(at) { return true }
    }
  }

  @kind(at).role == :reference
    and not words.is_empty()
    and @entering(words).all(line => @nodes[line].entry == @nodes[at].entry)
}

fn Model.lessons(self, at: Int) -> List<Int>? {
  own = @children(at).filter(child => @kind(child).role == :lesson).map(child => @nodes[child])
  if own.is_empty() {
    return if @nodes[at].choices is none { @lessons(try @above(at)) } else { none }
  }

  own.filter(node => not node.is_marked).flat_map(node => node.typed.lessons else [])
}

// Restricted text counts, and so does text that's left out.
fn Model.is_filled_in(self, meaning: Int) -> Bool {
  @branch(meaning).any(at => @kind(at).role != :lesson and not @nodes[at].typed.text.is_empty())
}

// Gives the number of each flag's line, and some words that its message has.
pub fn Model.flags(self) -> List<(Int, Text)> {
  var flags = List<(Int, Text)>()
  for at, node in @nodes {
    entry = @lines().filter(other => @nodes[other].entry == node.entry)
    role = node.typed.kind.role
    meanings = entry.filter(other => @kind(other).role == :meaning)
    if role == :headword and not meanings.any(meaning => @is_filled_in(meaning)) {
      flags.push((at + 1, "has no meaning"))
    }

    if node.typed.lessons is none { flags.push((at + 1, "should be a lesson's number")) }
    if role == :meaning
        and @is_public(at)
        and @lessons(at) is none
        and entry.any(other => @lessons(other) is not none) {
      flags.push((at + 1, "has no lesson"))
    }

    if node.choices is not none { flags.push((at + 1, "belong")) }
    if @is_left_out(at) {
      flags.push((at + 1, if role == :reference { " " } else { "restricted word" }))
    }
  }

  flags
}

fn Model.may_print(self, at: Int) -> Bool {
  not @nodes[at].typed.text.is_empty()
    and @is_public(at)
    and not @nodes[at].path.any(step => @is_left_out(step))
}

fn Model.has_text(self, top: Int) -> Bool {
  @branch(top).any(at => @kind(at).role != :lesson and @may_print(at))
}

// The lines of a branch that a lesson's glossary shows, in order.
fn Model.shown(self, top: Int, lesson: Int) -> List<Int> {
  meanings = @branch(top).filter(at => @kind(at).role == :meaning)
  is_shown = if meanings.is_empty() {
    @kind(top).role != :headword and @has_text(top)
  } else {
    meanings.any(at => (@lessons(at) else []).has(lesson) and @has_text(at))
  }

  if is_shown { [top] + @children(top).flat_map(at => @shown(at, lesson)) } else { [] }
}

fn Model.sort_key(self, at: Int) -> List<Int> { @nodes[at].typed.words.map(word => Int(word)) }

fn Model.glossary_lines(self, lesson: Int) -> List<Int> {
  headwords = @lines().filter(at => @kind(at).role == :headword).sorted_by(at => @sort_key(at))
  headwords.flat_map(at => @shown(at, lesson))
}

fn Model.has_secret_label(self, kind: Kind) -> Bool {
  @draft.label_words.get(kind) is some(word) and @is_secret([word])
}

// The lines of the settings whose labels are flagged.
pub fn Model.flagged_labels(self) -> List<Int> {
  Kind.all.filter(kind => @has_secret_label(kind)).map(kind => Int(kind) + 2)
}

fn Model.label(self, kind: Kind) -> Text {
  if not @has_secret_label(kind) { return @draft.label(kind) }

  match kind.role {
    :form => "Form"
    :reference => "See also"
    :note => "Note"
    else => ""
  }
}

fn Model.row(self, at: Int) -> Text {
  typed = @nodes[at].typed
  indent = "  ".repeat(@nodes[at].path.size - 1)
  label = if @label(typed.kind).is_empty() { "" } else { "{@label(typed.kind)}: " }
  match typed.kind.role {
    :headword => "\n{label}{typed.text}\n"
    :meaning if typed.text.is_empty() => "{indent}•\n"
    :meaning => "{indent}• {label}{typed.text}\n"
    _ if typed.text.is_empty() => "{indent}—\n"
    else => "{indent}{label}{typed.text}\n"
  }
}

// Says when the word at `at` is taught, or returns none if it has been by this lesson.
fn Model.still_to_come(
  self,
  words: [Word],
  at: Int,
  lesson: Int,
  shown: [(Int, List<Int>)],
) -> Text? {
  entered = runs_through(words, at).flat_map(run => @entering(run))
  for (first, lines) in shown {
    if entered.any(line => lines.has(line)) {
      return if first <= lesson { none } else { "taught in lesson {first}" }
    }
  }

  if entered.any(line => @is_public(line)) { "not in any lesson" } else { "not in the word list" }
}

// Whether the headword or the form has this meaning.
fn Model.means(self, spelling: Int, meaning: Int) -> Bool {
  nearest = @nodes[spelling].path.last_where(at => @kind(at).role == :meaning)
    else return @nodes[spelling].entry == @nodes[meaning].entry
  nearest == meaning
}

// What follows the word's remark in a full glossary.
fn Model.gloss(self, word: Word) -> Text {
  spellings = @entering([word]).filter(at => @may_print(at))
  var texts = List<Text>()
  for at, node in @nodes {
    if @kind(at).role == :meaning and spellings.any(line => @means(line, at)) and @may_print(at) {
      texts.push_unique(node.typed.text)
    }
  }

  if texts.is_empty() { "" } else { ": " + texts.join("; ") }
}

// A glossary as it's printed, and its untaught words as they're listed for the writers.
pub data Printed { glossary: Text, untaught: Text }

pub fn Model.printed(self) -> List<Printed> {
  shown = [0, 2, 10].map(lesson => (lesson, @glossary_lines(lesson)))
  var all = List<Printed>()
  for (lesson, lines) in shown {
    if lines.is_empty() { continue }

    var found = Map<(Word, Text), (Int, Text)>()
    for line in lines.filter(at => @kind(at).role == :example) {
      typed = @nodes[line].typed
      for at, word in typed.words {
        when = @still_to_come(typed.words, at, lesson, shown) else continue
        spelling = typed.text.cut('<').0.words().list()[at]
        _ = found.get_or_insert((word, when), (line + 1, "{spelling} ({when})"))
      }
    }

    listed = found.entry_list().sorted_by(entry => Int(entry.key.0))
    title = "Lesson {lesson}"
    ending = if listed.is_empty() { "" } else { "\nNot taught yet\n--------------\n" }
    all.push(Printed {
      glossary: "{title}\n{"=".repeat(title.size)}\n"
        + lines.map(at => @row(at)).join("")
        + ending
        + listed.map(each => "{each.value.1}{@gloss(each.key.0)}\n").join(""),
      untaught: listed.map(each => "{title}, line {each.value.0}: {each.value.1}\n").join(""),
    })
  }

  all
}

// The lines of the edition's wording that are flagged, counting from the edition's own line.
pub fn Model.flagged_wording(self, plan: Plan) -> List<Int> {
  phrases = plan.labels.values() + [plan.title, plan.heading].filter_map(phrase => phrase)
  phrases.filter(phrase => @is_secret([phrase.word])).map(phrase => phrase.line).sorted()
}

fn Model.given(self, phrase: Phrase?) -> Text? {
  typed = try phrase
  if @is_secret([typed.word]) { none } else { typed.text }
}

fn Model.shows_text(self, plan: Plan, at: Int) -> Bool {
  (@kind(at).role == :headword or plan.shown.has(@kind(at)))
    and not @nodes[at].typed.text.is_empty()
}

// `lines` are those of the lesson's full glossary.
fn Model.edition_row(self, plan: Plan, lines: [Int], at: Int) -> Text {
  Node { typed, path, .. } = @nodes[at]
  indent = "  ".repeat(path.size - 1)
  if not @shows_text(plan, at) {
    if not @branch(at).any(below => lines.has(below) and @shows_text(plan, below)) { return "" }
    return if typed.kind.role == :meaning { "{indent}•\n" } else { "{indent}—\n" }
  }

  label = if @given(plan.labels.get(typed.kind)) is some(text) { "{text}: " } else { "" }
  match typed.kind.role {
    :headword => "\n{label}{typed.text}\n"
    :meaning => "{indent}• {label}{typed.text}\n"
    else => "{indent}{label}{typed.text}\n"
  }
}

fn underlined(text: Str, mark: Str) -> Text { "{text}\n{text.chars.map(_ => mark).join("")}\n" }

// Each lesson's glossary in the edition, as it's printed.
pub fn Model.printed_edition(self, plan: Plan) -> List<Text> {
  full = [0, 2, 10].map(lesson => (lesson, @glossary_lines(lesson)))
  shown = full.map(((lesson, lines)) => (lesson, lines.filter(at => @shows_text(plan, at))))
  var all = List<Text>()
  for position, (lesson, lines) in full {
    if lines.is_empty() { continue }

    var found = Map<Word, Text>()
    for line in shown[position].1.filter(at => @kind(at).role == :example) {
      typed = @nodes[line].typed
      for at, word in typed.words {
        if @still_to_come(typed.words, at, lesson, shown) is not none {
          _ = found.get_or_insert(word, "{typed.text.cut('<').0.words().list()[at]}\n")
        }
      }
    }

    title = if @given(plan.title) is some(text) { "{text} {lesson}" } else { "{lesson}" }
    var out = underlined(title, "=") + lines.map(at => @edition_row(plan, lines, at)).join("")
    if @given(plan.heading) is some(heading) and not found.is_empty() {
      out.add("\n" + underlined(heading, "-"))
      for word in Word.all { out.add(found.get(word) else "") }
    }

    all.push(out)
  }

  all
}
