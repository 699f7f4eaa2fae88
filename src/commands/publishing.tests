// What publishing saves, which pages it takes back, and which files it has to leave alone.
import server/scenarios {
  CommandResult, check_all_or_nothing, check_concurrent, read_file, run_command, write_file,
}
import ../drafts { Draft, Plan }
import ../main {
  open_tags, page, publish_command, pupils, short_order, short_settings, sun_and_dog, with_words,
  write_settings,
}
import ../samples { typed }

// Publishes lessons 1 and 2, in full and in the editions a and b.
fn with_editions_published(scene: fn()) {
  with_words(typed("lx Ꭰ; ls 1, 2; ge a; xv Ꭰ"), () => {
    write_settings(short_settings, "edition a xv; edition b ge")
    expect run_command(publish_command) == CommandResult { stdout: "Saved 6 pages in o.\n" }
    scene()
  })
}

// Each file in the folder, with its contents.
fn folder_contents() -> List<(Text, List<u8>)> {
  var found = List<(Text, List<u8>)>()
  scenarios.main_host().edit_disk(disk => {
    found =
      disk.files.map((path, contents) => (path, contents)).filter(file => file.0.starts_with("o/"))
  })

  expect not found.is_empty()
  found.sorted_by(file => file.0)
}

test "a page shows the writers' text, escaped, and the words that aren't taught yet"
    with scenarios {
  with_words(typed("lx ᎠᎹ; ph ama; ls 1, 2; ge <b>water</b> & ice; xv ᎠᎹ Ꭱ"), () => {
    expect run_command(publish_command) == CommandResult { stdout: "Saved 2 pages in o.\n" }
    expect page("lesson-2").contains("<h1>Lesson 2</h1>")
    expect page("lesson-2").contains(">ᎠᎹ</p>") and page("lesson-2").contains("Say:</span> ama</p>")
    expect page("lesson-2").contains(">&lt;b&gt;water&lt;/b&gt; &amp; ice</p>")
    expect page("lesson-2").contains(">Ꭱ</span> (not in the word list)")
  })
}

test "an example that uses a restricted word is on no page, not even an edition's" with scenarios {
  with_words(typed("lx! ᎩᏟ; ge dog; lx ᎠᎹ; ls 1; ge water; xv ᎩᏟ ᎠᎹ.; xv ᎠᎹ."), () => {
    write_settings(open_tags, "{short_order}; edition pupils xv; heading pupils ᎢᏤ")
    write_file(
      "o/lesson-2.html",
      "<!doctype html>\r<!-- Made by wordkeeper, which will replace or remove this file. -->\r"
        + "<h1>Lesson 2</h1>\r<p>ᎩᏟ</p>\r",
    )
    expect run_command(publish_command) == CommandResult {
      exit_code: 1,
      stdout: "Removed lesson-2.html, as that lesson now has nothing to show.\nSaved 2 pages in o.\n",
      stderr: "w:6: \\xv uses the restricted word on line 1; reword it, or restrict it too\n",
    }

    expect folder_contents().map(file => file.0) == ["o/lesson-1.html", "o/pupils-lesson-1.html"]
    for name in ["lesson-1", "pupils-lesson-1"] {
      expect page(name).contains(">ᎠᎹ.</p>") and not page(name).contains("ᎩᏟ")
    }
  })
}

test "publishing again takes back what has been restricted since" with scenarios {
  with_words(typed("lx Ꭰ; ge a; xv hidden; ls 1; ge b; ls 2"), () => {
    _ = run_command(publish_command)
    expect page("lesson-1").contains("hidden") and page("lesson-2").contains(">b</p>")

    write_file("w", typed("lx Ꭰ; ge a; xv! hidden; ls 1; ge! b; ls 2"))
    expect run_command(publish_command).stdout
      == "Removed lesson-2.html, as that lesson now has nothing to show.\nSaved 1 page in o.\n"
    expect not page("lesson-1").contains("hidden") and read_file("o/lesson-2.html") is none
  })
}

test "restricting everything takes back every page" with scenarios {
  with_words(typed("lx Ꭰ; ls 0, 9, 10, 200; ge a"), () => {
    expect run_command(publish_command) == CommandResult { stdout: "Saved 4 pages in o.\n" }

    write_file("w", typed("lx! Ꭰ; ls 0, 9, 10, 200; ge a"))
    expect run_command(publish_command).stdout.ends_with("Saved 0 pages in o.\n")
    expect [0, 9, 10, 200].all(lesson => read_file("o/lesson-{lesson}.html") is none)
  })
}

test "publishing saves every edition, and takes back those of their pages that are gone"
    with scenarios {
  with_words(typed(sun_and_dog), () => {
    theirs =
      "<!doctype html>\n<!-- Made by wordkeeper, which will replace or remove this file. -->\n"
        + "<h1>Lesson 1, with a teacher's edits</h1>\n"
    write_file("o/my-lesson-1.html", theirs)
    write_settings(short_settings, "{pupils}; edition home ge")
    expect run_command(publish_command) == CommandResult { stdout: "Saved 6 pages in o.\n" }
    expect page("pupils-lesson-2").contains("<h1>ᏗᏕᎶᏆᏍᏗ 2</h1>")
    expect page("home-lesson-2").contains(">dog</p>")

    write_settings(short_settings, pupils)
    write_file("w", typed(sun_and_dog.replace("ge dog", "ge! dog")))
    expect run_command(publish_command) == CommandResult {
      stdout: """
        Removed home-lesson-1.html, as that edition is no longer declared.
        Removed home-lesson-2.html, as that edition is no longer declared.
        Removed lesson-2.html, as that lesson now has nothing to show.
        Removed pupils-lesson-2.html, as that lesson now has nothing to show.
        Saved 2 pages in o.

        """,
    }

    expect read_file("o/home-lesson-1.html") is none and read_file("o/pupils-lesson-2.html") is none

    write_settings(short_settings, "{pupils}; edition my xv")
    expect run_command(publish_command) == CommandResult {
      exit_code: 2,
      stderr: "wordkeeper: nothing was made, since o/my-lesson-1.html would be replaced, and wordkeeper didn't make it\n",
    }

    expect page("my-lesson-1") == theirs
  })
}

test "publishing again takes what has been restricted since out of an edition's text and wording"
    with scenarios {
  with_words(typed("lx Ꭰ; ls 1; ge a; xv Ꭹ; lx Ꭴ; ge b"), () => {
    write_settings(short_settings, "edition a xv; title a Ꭴ")
    _ = run_command(publish_command)
    expect page("a-lesson-1").contains("Ꭹ") and page("a-lesson-1").contains("Ꭴ")

    write_file("w", typed("lx Ꭰ; ls 1; ge a; xv! Ꭹ; lx! Ꭴ; ge b"))
    expect run_command(publish_command).stdout == "Saved 2 pages in o.\n"
    expect not page("a-lesson-1").contains("Ꭹ") and not page("a-lesson-1").contains("Ꭴ")
  })
}

test "an edition that has no lessons left is still declared" with scenarios {
  with_words(typed("lx Ꭰ; ls 0; ge a"), () => {
    name = each("a", "2", "lesson")
    write_settings(short_settings, "edition {name}")
    _ = run_command(publish_command)
    write_file("w", typed("lx! Ꭰ; ls 0; ge a"))
    expect run_command(publish_command).stdout
      .lines()
      .has("Removed {name}-lesson-0.html, as that lesson now has nothing to show.")
    expect read_file("o/{name}-lesson-0.html") is none
  })
}

test "whatever was published before, the folder ends up as if it had been empty" (
  earlier: u64,
  later: u64,
) with scenarios {
  with_words("", () => {
    for seed in [earlier, later] {
      draft = Draft(seed)
      write_settings(draft.settings() + Plan(seed).settings + "\\edition e{seed % 2} xv\n")
      write_file("w", draft.word_list())
      expect run_command(publish_command).exit_code < 2
    }

    _ = run_command("s w publish --out fresh")
    for prefix in ["", "some-", "e0-", "e1-"] {
      for name in [0, 2, 10].map(lesson => "{prefix}lesson-{lesson}.html") {
        expect read_file("o/{name}") == read_file("fresh/{name}")
      }
    }
  })
}

test "a teacher's own web page, or an empty file, isn't taken for one of these pages"
    with scenarios {
  with_words(typed("lx Ꭰ; ls 1; ge a"), () => {
    _ = run_command(publish_command)
    theirs = each("", "<!doctype html>\n<h1>Lesson 1</h1>\n", "Copied from: {page("lesson-1")}")
    write_file("o/lesson-2.html", theirs)
    expect run_command(publish_command) == CommandResult { stdout: "Saved 1 page in o.\n" }

    write_file("o/lesson-1.html", theirs)
    expect run_command(publish_command).exit_code == 2
    expect page("lesson-1") == theirs and page("lesson-2") == theirs
  })
}

test "a file that someone else made is never replaced or removed" with scenarios {
  with_words(typed("lx Ꭰ; ls 1; ge a"), () => {
    _ = run_command(publish_command)
    write_file("o/lesson-2.html", "mine")
    write_file("o/lesson-1-edited.html", page("lesson-1"))
    expect run_command(publish_command) == CommandResult { stdout: "Saved 1 page in o.\n" }
    expect read_file("o/lesson-1-edited.html") == page("lesson-1")

    write_file("w", typed("lx Ꭰ; ls 2; ge a"))
    expect run_command(publish_command) == CommandResult {
      exit_code: 2,
      stderr: "wordkeeper: nothing was made, since o/lesson-2.html would be replaced, and wordkeeper didn't make it\n",
    }

    expect page("lesson-2") == "mine" and page("lesson-1").contains(">a</p>")
  })
}

test "a page that a teacher renamed to lesson-01.html is kept" with scenarios {
  with_words(typed("lx Ꭰ; ls 1; ge a"), () => {
    _ = run_command(publish_command)
    edited = page("lesson-1") + "<p>My own exercises</p>\n"
    write_file("o/lesson-01.html", edited)
    expect run_command(publish_command) == CommandResult { stdout: "Saved 1 page in o.\n" }
    expect read_file("o/lesson-01.html") == edited
  })
}

test "a copy of a page is only taken back under a name that publishing could have made"
    with scenarios {
  with_words(typed("lx Ꭰ; ls 1; ge a"), () => {
    number = each("", "0", "+", "-", " ") + each("0", "7", "10") + each("", " ", ".0")
    name = "o/lesson-{number}.html"
    _ = run_command(publish_command)
    write_file(name, page("lesson-1"))
    _ = run_command(publish_command)
    expect (read_file(name) is none) == (number is "0" | "7" | "10")
  })
}

// Returns a page, and another name that a teacher might copy it to.
fn each_copy() -> (Text, Text) {
  if each(false, true) { return (page("a-lesson-1"), each("lesson-3", "b-lesson-3")) }

  (page(each("lesson-1", "a-lesson-1")), each("my-lesson-1", "aa-lesson-1", "a-lesson-10"))
}

test "a teacher's copy of any page isn't removed, whether or not its name is an edition's"
    with scenarios {
  with_editions_published(() => {
    (copied, name) = each_copy()
    write_file("o/{name}.html", copied)
    expect run_command(publish_command) == CommandResult { stdout: "Saved 6 pages in o.\n" }

    write_file("w", "")
    write_settings(short_settings)
    expect run_command(publish_command).exit_code == 0
    expect folder_contents() == [("o/{name}.html", copy copied.bytes)]
  })
}

test "nothing in the folder changes if a page would replace a teacher's copy" with scenarios {
  with_editions_published(() => {
    (copied, name) = each_copy()
    write_file("o/{name}.html", copied)
    before = folder_contents()
    write_file("w", typed("lx Ꭰ; ls 1, 3, 10; ge changed; xv Ꭹ"))
    write_settings(short_settings, "edition a xv; edition b ge; edition my; edition aa")
    expect run_command(publish_command) == CommandResult {
      exit_code: 2,
      stderr: "wordkeeper: nothing was made, since o/{name}.html would be replaced, and wordkeeper didn't make it\n",
    }

    expect folder_contents() == before
  })
}

test "a page that's been saved over with another, or with a teacher's file, isn't replaced"
    with scenarios {
  with_editions_published(() => {
    theirs = each(page("a-lesson-2"), page("b-lesson-1"), page("lesson-1"), "mine", "")
    write_file("o/a-lesson-1.html", theirs)
    expect run_command(publish_command).exit_code == 2 and page("a-lesson-1") == theirs
  })
}

test "a folder that's named like an edition's page is left alone, and isn't replaced"
    with scenarios {
  with_editions_published(() => {
    write_file("o/my-lesson-1.html/notes", "mine")
    expect run_command(publish_command) == CommandResult { stdout: "Saved 6 pages in o.\n" }

    before = folder_contents()
    write_settings(short_settings, "edition my")
    expect run_command(publish_command).stderr.ends_with("wordkeeper didn't make it\n")
    expect folder_contents() == before
  })
}

test "nothing changes if a file that might be an edition's old page can't be read" with scenarios {
  with_editions_published(() => {
    before = folder_contents()
    write_settings(short_settings)
    scenarios.main_host().edit_disk(disk => { disk.denied = ["o/b-lesson-2.html"] })
    expect run_command(publish_command).exit_code == 2 and folder_contents() == before
  })
}

test "a page that was saved with CR LF or a byte-order mark is still taken back" with scenarios {
  with_words(typed("lx ᎠᎹ; ls 1; ge water; lx ᏅᏓ; ls 2; ge sun"), () => {
    write_settings(short_settings, "edition pupils fm xv")
    _ = run_command(publish_command)
    fresh = folder_contents().filter(file => file.0.ends_with("lesson-1.html"))

    (mark, ending) = each(("", "\r\n"), ("\u{feff}", "\n"), ("\u{feff}", "\r\n"))
    for name in ["lesson-1", "lesson-2", "pupils-lesson-1", "pupils-lesson-2"] {
      write_file("o/{name}.html", mark + page(name).replace("\n", ending))
    }

    write_file("o/my-lesson-1.html", page("lesson-1"))
    write_file("o/pupils-lesson-7.html", page("pupils-lesson-1"))
    copies =
      folder_contents().filter(file => file.0 is "o/my-lesson-1.html" | "o/pupils-lesson-7.html")

    write_file("w", typed("lx ᎠᎹ; ls 1; ge water; lx! ᏅᏓ; ls 2; ge sun"))
    expect run_command(publish_command) == CommandResult {
      stdout: """
        Removed lesson-2.html, as that lesson now has nothing to show.
        Removed pupils-lesson-2.html, as that lesson now has nothing to show.
        Saved 2 pages in o.

        """,
    }

    expect folder_contents() == (fresh + copies).sorted_by(file => file.0)
  })
}

// Converting a file's line endings a second time may double their CR.
table Ending | text: Str {
  lf         | "\n"
  cr_lf      | "\r\n"
  cr         | "\r"
  doubled    | "\r\r\n"
}

// All but the first begin with a byte-order mark.
type Encoding = utf8 | marked_utf8 | utf16_le | utf16_be

// A way to save a file that changes nothing a browser shows. The lines take the endings in turn.
data Saving { endings: [Ending; 3], encoding: Encoding }

fn Saving.of(self, page: Str) -> List<u8> {
  var text = if @encoding == :utf8 { "" } else { "\u{feff}" }
  for at, line in page.lines() { text.add("{line}{@endings[at % 3].text}") }
  if @encoding is :utf8 | :marked_utf8 { return text.into_bytes() }

  var units = List<u16>(), bytes = List<u8>()
  units.extend_utf16(text)
  for unit in units {
    bytes.extend(if @encoding == :utf16_le { unit.le_bytes() } else { unit.be_bytes() })
  }

  bytes
}

test "however the files were saved, publishing brings its own up to date and keeps the rest" (
  saving: Saving,
) with scenarios {
  with_editions_published(() => {
    theirs: List<(Text, Text)> = [
      ("o/my-lesson-1.html", page("lesson-1")),
      ("o/a-lesson-3.html", page("a-lesson-1")),
      ("o/lesson-3.html", page("b-lesson-1")),
      ("o/lesson-4.html", "<!doctype html>\n<h1>Mine</h1>\n"),
      ("o/lesson-5.html", "<!doctype html>\n"),
    ]
    for (path, _) in folder_contents() {
      write_file(path, saving.of(read_file(path) else panic("it was just listed")))
    }

    for (path, text) in theirs { write_file(path, saving.of(text)) }

    write_file("w", typed("lx Ꭹ; ls 1; ge changed"))
    write_settings(short_settings, "edition a xv")
    expect run_command(publish_command).exit_code == 0
    _ = run_command("s w publish --out fresh")

    fresh = ["lesson-1.html", "a-lesson-1.html"].map(name => {
      ("o/{name}", scenarios.read_file_bytes("fresh/{name}") else panic("it was just published"))
    })

    kept = theirs.map(((path, text)) => (path, saving.of(text)))
    expect folder_contents() == (fresh + kept).sorted_by(file => file.0)
  })
}

test "two runs at once leave one run's pages, and not a mixture" with scenarios {
  with_words(typed("lx Ꭰ; ls 1, 2; ge a"), () => {
    write_file("other", typed("lx Ꭱ; ls 2, 3; ge b"))
    check_concurrent(publish_command, "s other publish --out o")
  })
}

test "two runs at once leave one run's editions, and not a mixture" with scenarios {
  with_words(typed("lx Ꭰ; ls 1; ge a"), () => {
    write_settings(short_settings, "edition a ge; edition b")
    write_file("other", concat([samples.settings, typed("edition a; edition c")]))
    check_concurrent(publish_command, "other w publish --out o")
  })
}

test "whatever fails, a page is the old one or the new one" with scenarios {
  with_words(typed("lx Ꭰ; ls 1; ge a"), () => {
    _ = run_command(publish_command)
    write_file("w", typed("lx Ꭰ; ls 1; ge b"))
    check_all_or_nothing(publish_command)
  })
}

test "whatever fails, an edition's page is the old one or the new one" with scenarios {
  with_words(typed("lx Ꭰ; ls 1; ge a"), () => {
    write_settings(short_settings, "edition a ge")
    _ = run_command(publish_command)
    write_settings(short_settings, "edition a")
    check_all_or_nothing(publish_command)
  })
}
