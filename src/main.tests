// These tests run the real main on a simulated machine.
import server/scenarios { CommandResult, read_file, run_command, write_file }
import ./samples { typed }

// Starts with the sample's settings in the file "s", and this word list in "w".
pub fn with_words(words: [u8], scene: fn()) {
  scenarios.run(main, autostart: false, files: [("s", samples.settings), ("w", words)], scene)
}

// Replaces the settings. Any `more` lines go at their end, and are written as for `typed`.
pub fn write_settings(settings: [u8], more: Str = "") {
  write_file("s", concat([settings, if more.is_empty() { "" } else { typed(more) }]))
}

// These have ten lines, so the first that's added to them is line 11.
pub const short_settings = typed(
  "tag lx headword; tag ge meaning under lx; tag xv example under ge"
    + "; tag xe translation under xv; tag ls lesson under lx ge; tag fm form under lx ge"
    + "; tag cf reference under lx ge; tag ph note under lx: Say"
    + "; tag el restricted note under lx ge: From the elders"
    + "; order Ꭰ Ꭹ Ꭺ Ꭽ Ꮅ Ꮉ Ꮕ Ꮖ Ꮜ Ꮣ Ꮪ Ꮯ Ꮴ Ꮵ Ꮹ Ꮺ Ꮨ Ꭴ"
)

pub const pupils =
  "edition pupils fm xv; title pupils ᏗᏕᎶᏆᏍᏗ; label pupils fm ᏐᎢ; heading pupils ᎢᏤ"

// ᏅᏓ has three meanings, and its examples use a form and a word from the next lesson.
pub const sun_and_dog = "lx ᏅᏓ; ph nvda; ls 1; ge sun; xv ᏅᏓ ᏥᎪᏩᏘᎭ.; xe I see the sun.; ge moon"
  + "; xv ᎩᏟ ᏅᏓ ᎠᎪᏩᏘᎭ.; xe The dog sees the moon.; ge month"
  + "; lx ᎠᎪᏩᏘᎭ; ls 1; fm ᏥᎪᏩᏘᎭ; ge he or she sees it; lx ᎩᏟ; ph gitli; ls 2; ge dog"

pub const publish_command = "s w publish --out o"

// What `publish_command` has saved under a name such as "lesson-1".
pub fn page(name: Str) -> Text {
  read_file("o/{name}.html") else panic("there's no such page")
}

test "a word list that can't be understood is refused, with its line numbers" with scenarios {
  with_words("\\lx ᎠᎹ\nwater\n", () => {
    expect run_command("s w {each("check", "outline", "glossary", "untaught", "publish --out o")}")
      == CommandResult {
        exit_code: 2,
        stderr: """
          w:2: this line doesn't begin with a tag; keep each field on one line
          wordkeeper: nothing was made, since w has to be corrected first

          """,
      }
  })
}

test "settings that can't be understood are refused" with scenarios {
  with_words("", () => {
    write_settings(typed("tag lx headword; tag ge meaning under xl"))
    expect run_command("s w check") == CommandResult {
      exit_code: 2,
      stderr: """
        s:2: \\xl has to be declared above this line
        wordkeeper: nothing was made, since s has to be corrected first

        """,
    }
  })
}

test "a missing file is reported" with scenarios {
  with_words("", () => {
    expect run_command("s x check")
      == CommandResult { exit_code: 2, stderr: "wordkeeper: \"x\": no such file or folder\n" }
  })
}

test "the outline is sorted and grouped, and hides restricted text" with scenarios {
  with_words(typed("lx ᏅᏓ; ge sun; ge moon; xv ᏅᏓ; lx ᎠᎹ; ge! hidden; ph ama; xv ᎠᎹ"), () => {
    expect run_command("s w outline").stdout == """
           5  \\lx ᎠᎹ
           6    \\ge [restricted]
           8      \\xv [restricted]
           7    \\ph ama

           1  \\lx ᏅᏓ
           2    \\ge sun
           3    \\ge moon
           4    \\xv [unclear] ᏅᏓ

      """
    expect run_command("s w outline --show-restricted").stdout.contains(`\ge [restricted] hidden`)
  })
}

test "flags are check's output, go beside any other command's, and exit with 1" with scenarios {
  with_words(typed("lx Ꭰ"), () => {
    flag = "w:1: \\lx has no meaning\n"
    expect run_command("s w check") == CommandResult { exit_code: 1, stdout: flag }
    expect run_command("s w outline")
      == CommandResult { exit_code: 1, stdout: "     1  \\lx Ꭰ\n", stderr: flag }
  })
}

test "a field that's only declared for another kind of headword is flagged" with scenarios {
  with_words(typed("se Ꭰ; ge a"), () => {
    write_settings(samples.settings, "tag se headword")
    expect run_command("s w glossary")
      == CommandResult { exit_code: 1, stderr: "w:2: \\ge has no \\lx to belong to\n" }
  })
}

test "a glossary is printed for each lesson, or for the one that's asked for" with scenarios {
  with_words(typed("lx ᎠᎹ; ph ama; ge water; xv ᎠᎹ.; xe Water.; ls 1; ge salt; ls 2"), () => {
    first = "Lesson 1\n========\n\nᎠᎹ\n  Say: ama\n  • water\n    ᎠᎹ.\n      Water.\n"
    second = "Lesson 2\n========\n\nᎠᎹ\n  Say: ama\n  • salt\n"
    expect run_command("s w glossary") == CommandResult { stdout: "{first}\n{second}" }
    expect run_command("s w glossary --lesson 2") == CommandResult { stdout: second }
    expect run_command("s w glossary --lesson 3")
      == CommandResult { exit_code: 2, stderr: "wordkeeper: lesson 3 has nothing to show\n" }
  })
}

test "words that aren't taught yet end a glossary, and are listed by themselves" with scenarios {
  with_words(typed("lx ᎩᏟ; ls 1; ge dog; xv ᎩᏟ ᎠᎹ ᎠᏗᏔᏍᎦ.; lx ᎠᎹ; ls 2; ge water"), () => {
    expect run_command("s w glossary --lesson 1").stdout.ends_with(
      "\n\nNot taught yet\n--------------\nᎠᎹ (taught in lesson 2): water\nᎠᏗᏔᏍᎦ (not in the word list)\n"
    )
    expect run_command("s w untaught").stdout
      == "Lesson 1, line 4: ᎠᎹ (taught in lesson 2)\nLesson 1, line 4: ᎠᏗᏔᏍᎦ (not in the word list)\n"
    expect run_command("s w untaught --lesson 2") == CommandResult {}
  })
}

test "a lesson that has nothing to show because of a flag comes with that flag" with scenarios {
  with_words(typed("lx Ꭰ; ge a; ge b; ls 3"), () => {
    expect run_command("s w glossary --lesson 3").stderr.starts_with(`w:4: \ls could belong to`)
  })
}

test "however a command ends, it first lists what check does" with scenarios {
  with_words(typed("lx Ꭰ; ls 1; ge a; ge b; xv Ꭰ; cf Ꭱ"), () => {
    write_file("lesson-1.html", "mine")
    (command, exit_code) = each(
      ("outline", 1),
      ("glossary", 1),
      ("untaught", 1),
      ("publish --out o", 1),
      ("glossary --lesson 3", 2),
      ("untaught --lesson 3", 2),
      ("publish --out .", 2),
      ("publish --out w", 2),
    )
    flags = run_command("s w check").stdout
    ended = run_command("s w {command}")
    expect not flags.is_empty() and ended.stderr.starts_with(flags) and ended.exit_code == exit_code
  })
}

test "a mistyped restricted line that's joined to the one before stops the run" with scenarios {
  (short, line) = each((`ge water \EL the elders' story`, 3), (`ge water; xv ᎠᎹ.; xe he\she`, 5))
  with_words(typed("lx ᎠᎹ; ls 1; {short}"), () => {
    expect run_command("s w {each("glossary", "publish --out o")}") == CommandResult {
      exit_code: 2,
      stderr: """
        w:{line}: a field can't hold a backslash; remove it, or if it begins a tag, begin a new line
        wordkeeper: nothing was made, since w has to be corrected first

        """,
    }

    expect read_file("o/lesson-1.html") is none
  })
}

test "another apostrophe makes another spelling in teaching, references and sorting"
    with scenarios {
  with_words(typed("lx a'ma; ls 1; ge open; xv a’ma a'ma."), () => {
    write_settings(samples.settings, "order a d m '")
    expect run_command("s w untaught")
      == CommandResult { stdout: "Lesson 1, line 4: a’ma (not in the word list)\n" }

    write_file("w", typed("lx a'da; ge x; lx a’ma; cf a’da; ge y"))
    ended = run_command("s w outline")
    expect ended.stdout.starts_with(`     3  \lx a’ma`)
    expect ended.stderr == "w:4: \\cf refers to “a’da”, but no entry has that headword or form\n"
  })
}

test "wording for an edition that isn't declared stops the run" with scenarios {
  with_words(typed("lx Ꭰ; ls 1; ge a"), () => {
    write_settings(short_settings, "edition pupils xv; title pupil ᏗᏕᎶᏆᏍᏗ")
    expect run_command("s w {each("check", "glossary", "publish --out o")}") == CommandResult {
      exit_code: 2,
      stderr: """
        s:12: the edition “pupil” has to be declared above this line
        wordkeeper: nothing was made, since s has to be corrected first

        """,
    }
  })
}

test "an edition that lists no tags has just the numbers and the headwords" with scenarios {
  with_words(typed(sun_and_dog), () => {
    write_settings(short_settings, "edition bare; label bare ge Ꭰ")
    expect run_command("s w glossary --edition bare")
      == CommandResult { stdout: "1\n=\n\nᎠᎪᏩᏘᎭ\n\nᏅᏓ\n\n2\n=\n\nᎩᏟ\n" }
    expect run_command("s w glossary --edition bare --lesson 2")
      == CommandResult { stdout: "2\n=\n\nᎩᏟ\n" }
    expect run_command("s w glossary --edition bare --lesson 3")
      == CommandResult { exit_code: 2, stderr: "wordkeeper: lesson 3 has nothing to show\n" }
  })
}

test "only the glossary takes an edition, and only one that's declared" with scenarios {
  with_words(typed(sun_and_dog), () => {
    write_settings(short_settings, "edition pupils xv")
    name = each("pupil", "Pupils")
    expect run_command("s w glossary --edition {name}") == CommandResult {
      exit_code: 2,
      stderr: "wordkeeper: the settings declare no edition “{name}”\n",
    }

    expect run_command("s w untaught --edition pupils").exit_code == 2
  })
}

test "an edition brings back nothing restricted, and has a dash for a hidden example"
    with scenarios {
  words = "lx ᎠᎹ; ls 3; ge water; xv ᎠᎹ ᎠᏆᏚᎵᎭ.; xe I want water.; xv ᎠᎹ ᏥᎪᏩᏘᎭ.; el a story"
    + "; ge! a kept meaning; xv ᎠᎹ ᎠᎪᏩᏘᎭ.; xe A kept translation."
  with_words(typed(words), () => {
    write_settings(
      short_settings,
      "edition home ge xe el; title home Week; label home xe Say in Cherokee; heading home New words",
    )
    expect run_command("s w glossary --edition home") == CommandResult {
      stdout: "Week 3\n======\n\nᎠᎹ\n  • water\n    —\n      Say in Cherokee: I want water.\n",
    }
  })
}

test "an edition has no title or example that uses a restricted word" with scenarios {
  with_words(
    typed("lx! ᎤᏤᎵ; ge a kept word; lx ᎩᏟ; ls 1; ge dog; xv ᎩᏟ ᎤᏤᎵ.; xv ᎩᏟ ᏥᎪᏩᏘᎭ."),
    () => {
      write_settings(short_settings, "edition pupils xv; title pupils ᎤᏤᎵ ᏗᏕᎶᏆᏍᏗ")
      ended = run_command("s w glossary --edition pupils")
      expect ended.stdout == "1\n=\n\nᎩᏟ\n  •\n    ᎩᏟ ᏥᎪᏩᏘᎭ.\n"
      expect ended.exit_code == 1 and ended.stderr.starts_with("s:12: ")
    },
  )
}

test "a title's underline has a mark for each code point" with scenarios {
  with_words(typed("lx Ꭰ; ls 10; ge a"), () => {
    write_settings(short_settings, "edition a; title a Ꭰe\u{301}𐐀")
    expect run_command("s w glossary --edition a").stdout == "Ꭰe\u{301}𐐀 10\n=======\n\nᎠ\n"
  })
}

test "the pupils' edition keeps two meanings' examples apart, and has no English" with scenarios {
  with_words(typed(sun_and_dog), () => {
    write_settings(short_settings, pupils)
    expect run_command("s w glossary --edition pupils") == CommandResult {
      stdout: """
        ᏗᏕᎶᏆᏍᏗ 1
        ========

        ᎠᎪᏩᏘᎭ
          ᏐᎢ: ᏥᎪᏩᏘᎭ

        ᏅᏓ
          •
            ᏅᏓ ᏥᎪᏩᏘᎭ.
          •
            ᎩᏟ ᏅᏓ ᎠᎪᏩᏘᎭ.

        ᎢᏤ
        --
        ᎩᏟ

        ᏗᏕᎶᏆᏍᏗ 2
        ========

        ᎩᏟ

        """,
    }
  })
}

test "a form that an edition doesn't show isn't taught in it" with scenarios {
  with_words(typed(sun_and_dog), () => {
    write_settings(short_settings, "{pupils}; edition grade2 ph xv; heading grade2 ᎢᏤ ᏗᎧᏁᎢᏍᏗ")
    expect run_command("s w glossary --edition grade2 --lesson 1") == CommandResult {
      stdout: """
        1
        =

        ᎠᎪᏩᏘᎭ

        ᏅᏓ
          nvda
          •
            ᏅᏓ ᏥᎪᏩᏘᎭ.
          •
            ᎩᏟ ᏅᏓ ᎠᎪᏩᏘᎭ.

        ᎢᏤ ᏗᎧᏁᎢᏍᏗ
        ---------
        ᎩᏟ
        ᏥᎪᏩᏘᎭ

        """,
    }
  })
}

test "an edition lists a word once, though the full glossary has two remarks on it" with scenarios {
  with_words(typed("lx Ꭰ; ls 1; ge a; xv Ꭹ Ꭺ; xv k ꭹ; lx Ꭹ Ꭺ; ls 2; ge b"), () => {
    write_settings(short_settings, "edition a xv; heading a Ꭴ")
    expect run_command("s w glossary --lesson 1").stdout
      .contains("\nᎩ (taught in lesson 2)\nꭹ (not in the word list)\n")
    expect run_command("s w glossary --edition a --lesson 1").stdout.ends_with("\nᎤ\n-\nᎩ\nᎪ\nk\n")
  })
}

test "a heading or a label that uses a restricted word counts as not given" with scenarios {
  with_words(typed("lx! Ꭴ; ge a; lx Ꭰ; ls 1; ge b; xv Ꭹ"), () => {
    write_settings(short_settings, "edition a xv; heading a Ꭴ; label a xv Ꭴ")
    expect run_command("s w glossary --edition a").stdout == "1\n=\n\nᎠ\n  •\n    Ꭹ\n"
  })
}

test "declaring editions changes nothing that the other commands print" with scenarios {
  with_words(typed(sun_and_dog), () => {
    command = "s w {each("check", "outline", "glossary", "untaught")}"
    write_settings(short_settings)
    before = run_command(command)
    write_settings(short_settings, pupils)
    expect run_command(command) == before
  })
}

const syllables = "Ꭰ Ꭴ Ꭹ Ꭺ Ꭽ Ꮅ Ꮉ Ꮕ Ꮖ Ꮜ Ꮣ Ꮤ Ꮧ Ꮨ Ꮪ Ꮯ Ꮵ Ꮹ Ꮺ"
const latin_letters = "a á d e g i l m n o s t u v w"

// Settings in which a meaning may be beneath another, and which have an edition.
fn nested_meanings(order: Str) -> Text {
  tags = "tag lx headword; tag ge meaning under lx; tag sub meaning under ge: Also"
    + "; tag xv example under ge sub; tag xe translation under xv; tag ls lesson under lx ge"
    + "; tag fm form under lx ge sub; tag nt note under lx ge"
  typed("{tags}; order {order}; edition home ge xv; heading home ᎢᏤ")
}

// What lesson 1 prints if it has just the dog, with these examples and untaught words.
fn dog_lesson(headword: Str, examples: [Str], untaught: [Str]) -> CommandResult {
  CommandResult {
    stdout: "Lesson 1\n========\n\n{headword}\n  • dog\n    {examples.join("\n    ")}\n"
      + "\nNot taught yet\n--------------\n{untaught.join("\n")}\n",
  }
}

const dog_and_water =
  "lx ᎩᏟ; ls 1; ge dog; xv ᎩᏟ ᎠᎹ ᎠᏗᏔ.; xv ᎩᏟ ᏅᏓ.; lx ᎠᎹ; ls 2; ge water; lx ᏅᏓ; ge sun; ge moon"

test "a glossary and its page say what an untaught word means" with scenarios {
  with_words(typed(dog_and_water), () => {
    write_settings(nested_meanings(syllables))
    first = dog_lesson(
      "ᎩᏟ",
      ["ᎩᏟ ᎠᎹ ᎠᏗᏔ.", "ᎩᏟ ᏅᏓ."],
      [
        "ᎠᎹ (taught in lesson 2): water",
        "ᎠᏗᏔ (not in the word list)",
        "ᏅᏓ (not in any lesson): sun; moon",
      ],
    )
    expect run_command("s w glossary")
      == CommandResult { stdout: "{first.stdout}\nLesson 2\n========\n\nᎠᎹ\n  • water\n" }

    _ = run_command(publish_command)
    expect page("lesson-1").contains(">ᏅᏓ</span> (not in any lesson): sun; moon</li>")
  })
}

test "the writers' list of untaught words has no meanings, and nor has an edition's"
    with scenarios {
  with_words(typed(dog_and_water), () => {
    write_settings(nested_meanings(syllables))
    expect run_command("s w untaught") == CommandResult {
      stdout: """
        Lesson 1, line 4: ᎠᎹ (taught in lesson 2)
        Lesson 1, line 4: ᎠᏗᏔ (not in the word list)
        Lesson 1, line 5: ᏅᏓ (not in any lesson)

        """,
    }

    expect run_command("s w glossary --edition home --lesson 1") == CommandResult {
      stdout: "1\n=\n\nᎩᏟ\n  • dog\n    ᎩᏟ ᎠᎹ ᎠᏗᏔ.\n    ᎩᏟ ᏅᏓ.\n\nᎢᏤ\n--\nᎠᎹ\nᎠᏗᏔ\nᏅᏓ\n",
    }

    _ = run_command(publish_command)
    expect page("home-lesson-1").contains("\n<li><span class='word'>ᎠᎹ</span></li>\n")
  })
}

test "an untaught headword has the text of each meaning, with no label, note or example"
    with scenarios {
  words = "lx ᎩᏟ; ls 1; ge dog; xv ᎩᏟ ᏅᏓ.; lx ᏅᏓ; ge sun; nt by day; ls 5; ge moon; ls 3; sub month"
    + "; ge; xv ᏅᏓ.; xe The sun.; ls 3"
  with_words(typed(words), () => {
    write_settings(nested_meanings(syllables))
    expect run_command("s w glossary --lesson 1")
      == dog_lesson("ᎩᏟ", ["ᎩᏟ ᏅᏓ."], ["ᏅᏓ (taught in lesson 3): sun; moon; month"])
  })
}

test "an untaught form has its entry's meanings, or the one that it's beneath" with scenarios {
  words = "lx ᎩᏟ; ls 1; ge dog; xv ᎩᏟ ᏥᎪᏩᏘᎭ.; xv ᎩᏟ ᎠᏆᏚᎵᎭ."
    + "; lx ᎠᎪᏩᏘᎭ; ls 2; fm ᏥᎪᏩᏘᎭ; ge sees it; ge notices it"
    + "; lx ᎤᏚᎵᎭ; ls 2; ge wants it; fm ᎠᏆᏚᎵᎭ; sub wishes for it; ge needs it"
  with_words(typed(words), () => {
    write_settings(nested_meanings(syllables))
    expect run_command("s w glossary --lesson 1") == dog_lesson(
      "ᎩᏟ",
      ["ᎩᏟ ᏥᎪᏩᏘᎭ.", "ᎩᏟ ᎠᏆᏚᎵᎭ."],
      ["ᎠᏆᏚᎵᎭ (taught in lesson 2): wants it", "ᏥᎪᏩᏘᎭ (taught in lesson 2): sees it; notices it"],
    )
  })
}

test "an untaught word has the meanings of all that match it, each once" with scenarios {
  words = typed("lx gitli; ls 1; ge dog; xv Ama gitli áma.; lx wesa; ls 4; fm ama; ge cat")
    + typed("lx ama; ls 3; ge water; ge Water; lx áma; ls 2")
    + "\\ge salt; table salt\n"
    + typed("lx ama; ge water; ge <a> stream")
  with_words(words, () => {
    write_settings(nested_meanings(latin_letters))
    expect run_command("s w glossary --lesson 1") == dog_lesson(
      "gitli",
      ["Ama gitli áma."],
      [
        "Ama (taught in lesson 3): cat; water; Water; <a> stream",
        "áma (taught in lesson 2): salt; table salt",
      ],
    )
  })
}

test "a phrase gives its words no meaning, and a word with none has no colon" with scenarios {
  words = "lx gitli; ls 1; ge dog; xv gitli ama ganvgo, nvda.; lx ama ganvgo; ls 2; ge spring"
    + "; lx ama; ls 3; ge water; lx nvda; ls 2; ge; xv nvda."
  with_words(typed(words), () => {
    write_settings(nested_meanings(latin_letters))
    expect run_command("s w glossary --lesson 1") == dog_lesson(
      "gitli",
      ["gitli ama ganvgo, nvda."],
      [
        "ama (taught in lesson 2): water",
        "ganvgo (taught in lesson 2)",
        "nvda (taught in lesson 2)",
      ],
    )
  })
}

test "a word that's listed with two remarks has its meanings after both" with scenarios {
  words = "lx ᎩᏟ; ls 1; ge dog; xv Ꭰ Ꭴ; xv ꭰ; lx Ꭰ Ꭴ; ls 2; ge a; lx Ꭰ; ge b"
  with_words(typed(words), () => {
    expect run_command("s w glossary --lesson 1") == dog_lesson(
      "ᎩᏟ",
      ["Ꭰ Ꭴ", "ꭰ"],
      ["Ꭰ (taught in lesson 2): b", "ꭰ (not in any lesson): b", "Ꭴ (taught in lesson 2)"],
    )
  })
}

test "no untaught word is given a meaning that's restricted or uses a restricted word"
    with scenarios {
  words = "lx ᎩᏟ; ls 1; ge dog; xv Ꭰ Ꭱ Ꭲ; lx Ꭰ; ge! hidden; fm Ꭱ; ge open; ge hidden Ꭴ"
    + "; lx Ꭲ; ge! hidden; lx! Ꭰ; fm Ꭴ; ge hidden; lx Ꭱ; ge own"
  with_words(typed(words), () => {
    expected = dog_lesson(
      "ᎩᏟ",
      ["Ꭰ Ꭱ Ꭲ"],
      ["Ꭰ (not in any lesson): open", "Ꭱ (not in any lesson): own", "Ꭲ (not in any lesson)"],
    )
    flag = "w:9: \\ge uses the restricted word on line 13; reword it, or restrict it too\n"
    expect run_command("s w glossary") == CommandResult { ..expected, exit_code: 1, stderr: flag }

    _ = run_command(publish_command)
    expect page("lesson-1").contains(": open</li>") and not page("lesson-1").contains("hidden")
  })
}

test "another tone mark makes another word in teaching, meanings and references" with scenarios {
  words = "lx ama˥; ls 3; ge water; lx ama˩; ls 1; ge salt; xv ama˩ ama˥ a˥da; cf da˩"
  with_words(typed("{words}; lx da˥; ls 2; ge dog"), () => {
    write_settings(samples.settings, "order a d m")
    ended = run_command("s w glossary --lesson 1")
    expect ended.stdout == """
      Lesson 1
      ========

      ama˩
        • salt
          ama˩ ama˥ a˥da

      Not taught yet
      --------------
      ama˥ (taught in lesson 3): water
      a˥da (not in the word list)

      """
    expect ended.exit_code == 1 and ended.stderr.contains(`w:8: \cf refers to “da˩”, but no entry`)
  })
}
