// Reads the writers' word list into entries, in the order of their own letters.
import unicode
import ./alphabet { visible }
import ./entries { Entry }
import ./lines { Line }
import ./problems { Problem }
import ./setup { Setup }
import ./tags { Hierarchy }

pub fn read(file: [u8], setup: Setup) -> List<Entry> {
  claim if succeeds {
    every i in 1..result.size {
      setup.alphabet.sort_key(result[i - 1].fields[0].text)
        <= setup.alphabet.sort_key(result[i].fields[0].text)
    }
  }

  // No field holds a line that was joined to it, however that line's tag was typed.
  claim if succeeds {
    every entry in result { has_no_backslash(entry) }
  }

  var entries = List<Entry>(), found = List<Problem>()
  for line in lines.read(file, has_comments: false, edit found) {
    invariant not found.is_empty() or every entry in entries { has_no_backslash(entry) }

    add_line(edit entries, line, setup.hierarchy) catch mistake {
      found.push(Problem { line: line.number, message: mistake.message })
    }
  }

  problems.refuse_if_any(found)
  setup.alphabet.sorted(entries, entry => entry.headword().text)
}

spec fn has_no_backslash(entry: Entry) -> Bool {
  every field in entry.fields { not field.text.has('\\') }
}

data Mistake { message: Text }

fn add_line(edit entries: List<Entry>, line: Line, hierarchy: Hierarchy) {
  tag = hierarchy.find(line.tag)
    else fail Mistake { message: "\\{line.tag} isn't declared in the settings" }
  if tag.role == :headword {
    entries.push(Entry(line, tag))
    if line.text.is_empty() { fail Mistake { message: "the headword is empty" } }
  } else {
    edit entry = entries.last()
      else fail Mistake { message: "\\{line.tag} comes before the first headword" }
    entry.add(line, tag)
  }

  // If two lines were joined by accident, the second would be printed as part of the first, even if
  // it was restricted. Its tag may have been mistyped too, so any backslash could begin one.
  if line.text.has('\\') {
    fail Mistake {
      message: if has_second_tag(line.text, hierarchy) {
        "this line has a second tag; begin a new line with it"
      } else {
        "a field can't hold a backslash; remove it, or if it begins a tag, begin a new line"
      },
    }
  }
}

fn has_second_tag(text: Str, hierarchy: Hierarchy) -> Bool {
  seen = visible(text)
  seen.split('\\').list()[1..].any(after_backslash => {
    (name, rest) = unicode.split_prefix_where(after_backslash, lines.is_tag_character)
    hierarchy.find(name) is not none or rest.starts_with("!")
  })
}
