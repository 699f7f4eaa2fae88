// Keeps a folder of web pages, one for each handout. This is the only module that changes files.
import io
import ./handouts { Handout }
import ./page_names
import ./signatures
import ./web_page

// A file with a page's name that this program didn't make.
pub data InTheWay { name: Text }

pub data Removed { name: Text, edition: Text? }

pub data Published { written: Size, removed: List<Removed> }

// A page that no longer has a handout is removed, because it may show words that have been
// restricted since.
pub fn publish(path: Path, handouts: [Handout]) -> Published {
  // A file is only replaced or removed after it's been found to be one of this program's pages.
  claim before io.Folder.save(_, name, _, _, _) { may_replace(_, name) returned true }
  claim before io.Folder.remove(_, name, _) { may_replace(_, name) returned true }
  claim never uses files except [
    files.read,
    io.Folder.open_or_create,
    io.Folder.lock,
    io.Folder.save,
    io.Folder.remove,
  ]

  folder = io.Folder.open_or_create(path)
  _lock = folder.lock()
  pages = Map.of(handouts, handout => (page_names.of(handout).text(), web_page.text(handout)))
  for name, _ in pages {
    invariant every checked, _ in pages {
      _rest.has(checked) or may_replace(_, checked) returned true
    }

    if not may_replace(folder, name) { fail InTheWay { name } }
  }

  // Every file is looked at before any is changed, in case one can't be read.
  var removed = List<Removed>()
  for name in folder.list_names() {
    if page_names.parse(name) is some(page) and not pages.has(name) and may_replace(folder, name) {
      removed.push(Removed { name, edition: page.edition })
    }
  }

  for page in removed { folder.remove(page.name) }
  for name, page in pages { folder.save(name, page) }
  Published { written: pages.size, removed }
}

fn may_replace(folder: io.Folder, name: Str) -> Bool {
  page = page_names.parse(name) else return false
  contents = folder.read(name) catch e {
    return match e.reason {
      :missing => true
      // Anything of a teacher's may happen to have a name like that of an edition's page.
      :is_folder | :link | :not_file if page.edition is not none => false
      else => fail e
    }
  }

  signatures.is_signed(contents, page)
}
