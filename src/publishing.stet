// Keeps a folder of web pages, one for each lesson. This is the only module that changes files.
import io
import ./handouts { Handout }
import ./web_page

// A file with a page's name that this program didn't make.
pub data InTheWay { name: Text }

pub data Published { written: Size, removed: List<Text> }

// The page of a lesson that no longer has a glossary is removed, because the reason may be that
// its words have been restricted since.
pub fn publish(path: Path, handouts: [Handout]) -> Published {
  // A file is only replaced or removed after it's been found to be one of this program's pages.
  claim before io.Folder.save(_, name, _, _, _) { may_replace(_, name) returned true }
  claim before io.Folder.remove(_, name, _) { may_replace(_, name) returned true }
  claim never uses files except [
    files.read,
    io.Folder.open_or_create,
    io.Folder.lock,
    io.Folder.save,
    io.Folder.remove,
  ]

  folder = io.Folder.open_or_create(path)
  _lock = folder.lock()
  pages = Map.of(handouts, handout => (page_name(handout.glossary.lesson), web_page.text(handout)))
  for name, _ in pages {
    if not may_replace(folder, name) { fail InTheWay { name } }
  }

  var removed = List<Text>()
  for name in folder.list_names() {
    if is_page_name(name) and not pages.has(name) and may_replace(folder, name) {
      folder.remove(name)
      removed.push(name)
    }
  }

  for name, page in pages { folder.save(name, page) }
  Published { written: pages.size, removed }
}

fn page_name(lesson: Int) -> Text { "lesson-{lesson}.html" }

fn is_page_name(name: Str) -> Bool {
  name.strip_prefix("lesson-")?.strip_suffix(".html") is some(number)
    and number.parse_digits(10) is some(lesson)
    and name == page_name(lesson)
}

fn may_replace(folder: io.Folder, name: Str) -> Bool {
  contents = folder.read(name) catch io.Error { reason: :missing, .. } { return true }
  contents.starts_with(web_page.signature)
}
