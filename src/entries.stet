// Recovers the grouping of one entry from its flat lines and the declared hierarchy.
part proofs/entries

import ./lines { Line }
import ./tags { Tag }

// A field refers to others by their positions in its entry.
pub type Place =
  | top
  | under(parent: Size)
  // `near` is where reading goes on from, and `candidates` are the earlier fields that might be the
  // parent.
  | unclear(near: Size, candidates: List<Size>)

pub data Field { line: Int, tag: Frozen<Tag>, is_marked: Bool, text: Text, place: Place }

// Whether the field enters a way of writing the entry's word.
pub fn Field.is_spelling(self) -> Bool { @tag.role is :headword | :form and not @text.is_empty() }

// The fields are in the order that they were typed, so the headword is first.
pub type Entry { pub readonly fields: List<Field> }
  claim @fields.size > 0
  claim every at, field in @fields { is_well_placed(@fields[..at], field.tag, field.place) }
  claim every at, field in @fields {
    goes_to_nearest(@fields[..at], field.tag, field.is_marked, field.place)
  }

  claim every at, field in @fields { goes_back_safely(@fields[..at], field.tag, field.place) }
  claim every at, field in @fields {
    passes_no_mark(@fields[..at], field.tag, field.is_marked, field.place)
  }

// A field is only ever grouped under an earlier one that the hierarchy allows, and never under the
// last of several that were listed together.
spec fn is_well_placed(earlier: [Field], tag: Tag, place: Place) -> Bool {
  match place {
    :top => earlier.size == 0
    :under(parent) => parent < earlier.size
      and tag.parents.has(earlier[parent].tag.name)
      and not ends_a_list(earlier, tag, parent)
    :unclear(near, _) => near < earlier.size
  }
}

spec fn ends_a_list(fields: [Field], tag: Tag, at: Int) -> Bool {
  0 < at < fields.size
    and tag.parents.has(fields[at - 1].tag.name)
    and fields[at - 1].tag.role == fields[at].tag.role
    and fields[at - 1].place == fields[at].place
}

// Once the field at `latest` has been read, the open fields are that one and all that it's inside.
pub spec fn is_open(fields: [Field], latest: Int, at: Int) -> Bool {
  decreases max(latest, 0)
  claim if result { 0 <= at <= latest < fields.size }

  if latest < 0 or latest >= fields.size { return false }

  at == latest
    or (fields[latest].place is :under(above) | :unclear(above, _)
      and above < latest
      and is_open(fields, above, at))
}

spec fn is_open_parent(earlier: [Field], tag: Tag, at: Int) -> Bool {
  is_open(earlier, earlier.size - 1, at) and tag.parents.has(earlier[at].tag.name)
}

// If any open field may be the parent, the nearest of them is, whether or not it's marked. The only
// doubt is when that one ends a list, or when going to it might take the field out from a mark.
spec fn goes_to_nearest(earlier: [Field], tag: Tag, is_marked: Bool, place: Place) -> Bool {
  every at in 0..earlier.size {
    if is_open_parent(earlier, tag, at) {
      match place {
        :top => false
        :under(parent) => at <= parent and is_open_parent(earlier, tag, parent)
        :unclear(near, _) => at <= near
          and is_open_parent(earlier, tag, near)
          and (ends_a_list(earlier, tag, near)
            or (could_be_printed(tag, is_marked) and might_leave_mark(earlier, tag, near)))
      }
    }
  }
}

// A field only goes back to a parent that has been ended if it has no rival. Any other field that
// could hold it is above that parent, or comes before an open field that this one has to be inside.
spec fn goes_back_safely(earlier: [Field], tag: Tag, place: Place) -> Bool {
  if place is :under(parent) and not is_open(earlier, earlier.size - 1, parent) {
    every rival in 0..earlier.size {
      if tag.parents.has(earlier[rival].tag.name) {
        is_open(earlier, parent, rival) or any scope in rival + 1..earlier.size {
          is_open(earlier, earlier.size - 1, scope) and tag.ancestors.has(earlier[scope].tag.name)
        }
      }
    }
  } else {
    true
  }
}

// A field that could be printed never passes over a marked one that might hold it, whether or not
// that one has been ended.
spec fn passes_no_mark(earlier: [Field], tag: Tag, is_marked: Bool, place: Place) -> Bool {
  if place is :under(parent) and not is_marked and tag.role != :lesson {
    every passed in parent + 1..earlier.size {
      not (earlier[passed].is_marked and tag.parents.has(earlier[passed].tag.name))
    }
  } else {
    true
  }
}

fn field_of(line: Line, tag: Frozen<Tag>, place: Place) -> Field {
  Field {
    line: line.number,
    tag,
    is_marked: line.is_marked or tag.is_restricted,
    text: line.text,
    place,
  }
}

pub fn Entry.new(line: Line, tag: Frozen<Tag>) -> Entry {
  claim result.fields.size == 1 and result.fields[0].text == line.text
  claim result.fields[0].is_marked == (line.is_marked or tag.is_restricted)
  claim result.fields[0].line == line.number and result.fields[0].tag == tag

  Entry { fields: [field_of(line, tag, :top)] }
}

pub fn Entry.headword(self) -> read Field { @fields[0] }

pub fn Entry.add(edit self, line: Line, tag: Frozen<Tag>) {
  // The line is kept with its text, mark, number and tag, and no earlier field changes.
  claim @fields.size == (old @fields).size + 1 and @fields[..@fields.size - 1] == old @fields
  claim @fields[@fields.size - 1].text == line.text
  claim @fields[@fields.size - 1].is_marked == (line.is_marked or tag.is_restricted)
  claim @fields[@fields.size - 1].line == line.number and @fields[@fields.size - 1].tag == tag

  @fields.push(field_of(line, tag, @place_for(tag, line.is_marked or tag.is_restricted)))
}

fn Entry.place_for(self, tag: Tag, is_marked: Bool) -> Place {
  claim is_well_placed(@fields, tag, result)
  claim goes_to_nearest(@fields, tag, is_marked, result)
  claim goes_back_safely(@fields, tag, result)
  claim passes_no_mark(@fields, tag, is_marked, result)

  if @innermost_open(tag.parents) is some(parent) {
    if could_be_printed(tag, is_marked) and might_leave_mark(@fields, tag, parent) {
      since = List.filled_by(@fields.size - parent, offset => Size(parent + offset))
      return :unclear(parent, since.filter(at => @can_hold(at, tag)))
    }

    return @place_under(parent, tag)
  }

  // No possible parent is open, as when a line of the whole entry has ended a meaning. Look back
  // for one, but no further than the innermost open field that this one has to be inside. There's
  // no such field if the tag is only declared for another kind of headword.
  scope = @innermost_open(tag.ancestors) else return :unclear(0, [])
  var holders = List<Size>()
  for at in scope + 1..@fields.size {
    invariant every other in scope + 1..at {
      if @can_hold(other, tag) { holders.has(other) }
    }

    if tag.ancestors.has(@fields[at].tag.name) { holders.push(at) }
  }

  if holders.last() is some(last) and @can_hold(last, tag) and @is_one_branch(scope, holders) {
    return @place_under(last, tag)
  }

  :unclear(scope, holders.filter(at => @can_hold(at, tag)))
}

fn could_be_printed(tag: Tag, is_marked: Bool) -> Bool { not is_marked and tag.role != :lesson }

// Since the open parent, there has been another field that could hold this one, and a mark that it
// might be beneath. The line that ended them may just have been typed out of turn.
fn might_leave_mark(earlier: [Field], tag: Tag, parent: Size) -> Bool {
  since = earlier[parent + 1..]
  since.any(field => field.is_marked and tag.ancestors.has(field.tag.name))
    and since.any(field => tag.parents.has(field.tag.name))
}

// The open fields are the latest one and all that it's inside. Returns the innermost of them that
// has one of these tags.
fn Entry.innermost_open(self, names: [Text]) -> Size? {
  claim if result is some(found) {
    is_open(@fields, @fields.size - 1, found) and names.has(@fields[found].tag.name)
  }

  claim every other in 0..@fields.size {
    if is_open(@fields, @fields.size - 1, other) and names.has(@fields[other].tag.name) {
      result is some(found) and other <= found
    }
  }

  var at: Size = @fields.size - 1
  while not names.has(@fields[at].tag.name) {
    invariant every other in 0..@fields.size {
      if is_open(@fields, @fields.size - 1, other) {
        is_open(@fields, at, other) or not names.has(@fields[other].tag.name)
      }
    }

    invariant every other in 0..@fields.size {
      if is_open(@fields, at, other) { is_open(@fields, @fields.size - 1, other) }
    }

    at = match @fields[at].place {
      :top => return none
      :under(above) | :unclear(above, _) => above
    }
  }

  at
}

fn Entry.can_hold(self, at: Size, tag: Tag) -> Bool { tag.parents.has(@fields[at].tag.name) }

// Whether each holder is directly under the one before, so that there's no choice at any level.
fn Entry.is_one_branch(self, scope: Size, holders: [Size]) -> Bool {
  claim if result and holders.last() is some(last) {
    every holder in holders { is_open(@fields, last, holder) }
  }

  var above = scope
  for done, at in holders {
    invariant above == if done == 0 { scope } else { holders[done - 1] }

    if @fields[at].place != :under(above) { return false }
    above = at
  }

  true
}

// When meanings are listed with nothing between them, what follows could belong to any of them. The
// same goes for a list of examples, or of anything else.
fn Entry.place_under(self, parent: Size, tag: Tag) -> Place {
  require parent < @fields.size
  claim if ends_a_list(@fields, tag, parent) {
    result is :unclear(near, _) and near == parent
  } else {
    result == :under(parent)
  }

  var first = parent
  while first > 0 and @can_hold(first - 1, tag) and are_alike(@fields[first - 1], @fields[parent]) {
    first -= 1
  }

  if first == parent { return :under(parent) }
  :unclear(parent, List.filled_by(parent - first + 1, offset => first + offset))
}

fn are_alike(a: Field, b: Field) -> Bool { a.tag.role == b.tag.role and a.place == b.place }

pub data Step { at: Size, depth: Size }

pub spec fn has_step(steps: [Step], at: Int) -> Bool {
  any step in steps { step.at == at }
}

// Lists each field before those that are under it. An unclear field is shown under the headword.
pub fn Entry.walk(self) -> List<Step> {
  claim every at in 0..@fields.size { has_step(result, at) }

  var children = List.filled(@fields.size, List<Size>())
  for at, field in @fields {
    invariant every child in 1..at { children[shown_under(@fields[child])].has(child) }

    match field.place {
      :top => {}
      :under(parent) => children[parent].push(at)
      :unclear(_, _) => children[0].push(at)
    }
  }

  var steps = List<Step>(), waiting: List<Step> = [Step { at: 0, depth: 0 }]
  while waiting.pop() is some(step) {
    invariant has_step(steps, 0) or has_step(waiting, 0)
    invariant every done in steps {
      done.at < children.size
        and every child in children[done.at] { has_step(steps, child) or has_step(waiting, child) }
    }

    steps.push(step)
    spec before = waiting
    for i, at in reverse children[step.at] {
      invariant before.is_prefix_of(waiting)
      invariant every child in children[step.at][i..] { has_step(waiting, child) }

      waiting.push(Step { at, depth: step.depth + 1 })
    }
  }

  prove every child in 1..@fields.size {
    shown_under(@fields[child]) < child
      and (not has_step(steps, shown_under(@fields[child])) or has_step(steps, child))
  }

  prove every at in 0..@fields.size { has_step(steps, at) } by { reaches_all(@fields, steps, at) }

  steps
}
