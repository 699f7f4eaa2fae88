// The settings file, in which the writers declare their tags, the order of their letters and any
// editions.
import unicode
import ./alphabet { Alphabet, RepeatedLetter }
import ./declarations { BadDeclaration, refuse }
import ./editions { Edition }
import ./lines { Line }
import ./problems { Problem }
import ./tags { Hierarchy, Role }

pub data Setup { hierarchy: Hierarchy, alphabet: Alphabet, editions: List<Edition> = [] }

const required_roles = [Role.headword, Role.meaning, Role.lesson]

pub fn read(file: [u8]) -> Setup {
  var setup = Setup { hierarchy: Hierarchy(), alphabet: Alphabet() }, found = List<Problem>()
  for line in lines.read(file, has_comments: true, edit found) {
    setup.apply(line) catch e {
      message = match e {
        BadDeclaration(bad) => bad.message
        RepeatedLetter(repeated) => "“{repeated.letter}” already has a place in the order"
      }

      found.push(Problem { line: line.number, message })
    }
  }

  problems.refuse_if_any(found)
  problems.refuse_if_any(setup.omissions().map(message => Problem { line: 1, message }))
  setup
}

fn Setup.apply(edit self, line: Line) {
  if line.is_marked {
    refuse("to restrict a tag, write “restricted” before its role")
  }

  match line.tag {
    "tag" => @hierarchy.declare(line)
    "order" => for place in unicode.words(line.text) {
      letters = place.split('=').list()
      if letters.any(letter => letter.is_empty()) {
        refuse("write = between two letters with no spaces, as in Ꭰ=a")
      }

      @alphabet.add(letters)
    }
    "edition" => editions.declare(edit @editions, line.text, @hierarchy)
    "title" | "label" | "heading" => editions.add_wording(edit @editions, line, @hierarchy)
    else => refuse(
      `a line of the settings begins with \tag or \order`
        + `, or for an edition with \edition, \title, \label or \heading`
    )
  }
}

fn Setup.omissions(self) -> List<Text> {
  var messages = List<Text>()
  for role in required_roles {
    if not @hierarchy.has_role(role) { messages.push("no \\tag line declares a {role.name}") }
  }

  if @alphabet.is_empty() {
    messages.push(`no \order line gives the order of the letters`)
  }

  messages
}
