// Recovers the grouping of one entry from its flat lines and the declared hierarchy.
import ./lines { Line }
import ./tags { Tag }

// A field refers to others by their positions in its entry.
pub type Place =
  | top
  | under(parent: Size)
  // `near` is where reading goes on from, and `candidates` are the earlier fields that might be the
  // parent.
  | unclear(near: Size, candidates: List<Size>)

pub data Field { line: Int, tag: Frozen<Tag>, is_marked: Bool, text: Text, place: Place }

// Whether the field enters a way of writing the entry's word.
pub fn Field.is_spelling(self) -> Bool { @tag.role is :headword | :form and not @text.is_empty() }

// The fields are in the order that they were typed, so the headword is first.
pub type Entry { pub readonly fields: List<Field> }
  claim @fields.size > 0
  claim every at, field in @fields { is_well_placed(@fields[..at], field.tag, field.place) }

// A field is only ever grouped under an earlier one that the hierarchy allows, and never under the
// last of several that were listed together.
spec fn is_well_placed(earlier: [Field], tag: Tag, place: Place) -> Bool {
  match place {
    :top => earlier.size == 0
    :under(parent) => parent < earlier.size
      and tag.parents.has(earlier[parent].tag.name)
      and not (parent > 0
        and tag.parents.has(earlier[parent - 1].tag.name)
        and earlier[parent - 1].tag.role == earlier[parent].tag.role
        and earlier[parent - 1].place == earlier[parent].place)
    :unclear(near, _) => near < earlier.size
  }
}

fn field_of(line: Line, tag: Frozen<Tag>, place: Place) -> Field {
  Field {
    line: line.number,
    tag,
    is_marked: line.is_marked or tag.is_restricted,
    text: line.text,
    place,
  }
}

pub fn Entry.new(line: Line, tag: Frozen<Tag>) -> Entry {
  claim result.fields.size == 1 and result.fields[0].text == line.text
  claim result.fields[0].is_marked == (line.is_marked or tag.is_restricted)

  Entry { fields: [field_of(line, tag, :top)] }
}

pub fn Entry.headword(self) -> read Field { @fields[0] }

pub fn Entry.add(edit self, line: Line, tag: Frozen<Tag>) {
  // The line is kept with its text and its mark, and no earlier field changes.
  claim @fields.size == (old @fields).size + 1 and @fields[..@fields.size - 1] == old @fields
  claim @fields[@fields.size - 1].text == line.text
  claim @fields[@fields.size - 1].is_marked == (line.is_marked or tag.is_restricted)

  @fields.push(field_of(line, tag, @place_for(tag)))
}

fn Entry.place_for(self, tag: Tag) -> Place {
  claim is_well_placed(@fields, tag, result)

  if @innermost_open(tag.parents) is some(parent) { return @place_under(parent, tag) }

  // No possible parent is open, as when a line of the whole entry has ended a meaning. Look back
  // for one, but no further than the innermost open field that this one has to be inside. There's
  // no such field if the tag is only declared for another kind of headword.
  scope = @innermost_open(tag.ancestors) else return :unclear(0, [])
  var holders = List<Size>()
  for at in scope + 1..@fields.size {
    if tag.ancestors.has(@fields[at].tag.name) { holders.push(at) }
  }

  if holders.last() is some(last) and @can_hold(last, tag) and @is_one_branch(scope, holders) {
    return @place_under(last, tag)
  }

  :unclear(scope, holders.filter(at => @can_hold(at, tag)))
}

// The open fields are the latest one and all that it's inside. Returns the innermost of them that
// has one of these tags.
fn Entry.innermost_open(self, names: [Text]) -> Size? {
  var at: Size = @fields.size - 1
  while not names.has(@fields[at].tag.name) {
    at = match @fields[at].place {
      :top => return none
      :under(above) | :unclear(above, _) => above
    }
  }

  at
}

fn Entry.can_hold(self, at: Size, tag: Tag) -> Bool { tag.parents.has(@fields[at].tag.name) }

// Whether each holder is directly under the one before, so that there's no choice at any level.
fn Entry.is_one_branch(self, scope: Size, holders: [Size]) -> Bool {
  var above = scope
  for at in holders {
    if @fields[at].place != :under(above) { return false }
    above = at
  }

  true
}

// When meanings are listed with nothing between them, what follows could belong to any of them. The
// same goes for a list of examples, or of anything else.
fn Entry.place_under(self, parent: Size, tag: Tag) -> Place {
  var first = parent
  while first > 0 and @can_hold(first - 1, tag) and are_alike(@fields[first - 1], @fields[parent]) {
    first -= 1
  }

  if first == parent { return :under(parent) }
  :unclear(parent, List.filled_by(parent - first + 1, offset => first + offset))
}

fn are_alike(a: Field, b: Field) -> Bool { a.tag.role == b.tag.role and a.place == b.place }

pub data Step { at: Size, depth: Size }

// Lists each field before those that are under it. An unclear field is shown under the headword.
pub fn Entry.walk(self) -> List<Step> {
  var children = List.filled(@fields.size, List<Size>())
  for at, field in @fields {
    match field.place {
      :top => {}
      :under(parent) => children[parent].push(at)
      :unclear(_, _) => children[0].push(at)
    }
  }

  var steps = List<Step>(), waiting: List<Step> = [Step { at: 0, depth: 0 }]
  while waiting.pop() is some(step) {
    steps.push(step)
    for at in reverse children[step.at] { waiting.push(Step { at, depth: step.depth + 1 }) }
  }

  steps
}
