// Runs the real main on a simulated machine. The tests here are of what each command prints, how it
// reports flags, and when it stops. Each file in commands/ has one subject, and uses these helpers.
import server/scenarios { CommandResult, read_file, run_command, write_file }
import ./samples { typed }

// Starts with the sample's settings in the file "s", and this word list in "w".
pub fn with_words(words: [u8], scene: fn()) {
  scenarios.run(main, autostart: false, files: [("s", samples.settings), ("w", words)], scene)
}

// Replaces the settings. Any `more` lines go at their end, and are written as for `typed`.
pub fn write_settings(settings: [u8], more: Str = "") {
  write_file("s", concat([settings, if more.is_empty() { "" } else { typed(more) }]))
}

// These have ten lines, so the first that's added to them is line 11.
pub const short_settings = typed(
  "tag lx headword; tag ge meaning under lx; tag xv example under ge"
    + "; tag xe translation under xv; tag ls lesson under lx ge; tag fm form under lx ge"
    + "; tag cf reference under lx ge; tag ph note under lx: Say"
    + "; tag el restricted note under lx ge: From the elders"
    + "; order Ꭰ Ꭹ Ꭺ Ꭽ Ꮅ Ꮉ Ꮕ Ꮖ Ꮜ Ꮣ Ꮪ Ꮯ Ꮴ Ꮵ Ꮹ Ꮺ Ꮨ Ꭴ"
)

// The sample's tags but the restricted one, for a test that adds its own order, such as the next.
pub const open_tags = typed(
  "tag lx headword; tag ge meaning under lx; tag xv example under ge"
    + "; tag xe translation under xv; tag ls lesson under lx ge; tag fm form under lx ge"
    + "; tag cf reference under lx ge; tag ph note under lx: Say; tag nt note under lx ge xv"
)

pub const short_order = "order Ꭰ Ꭹ Ꭺ Ꭽ Ꮉ Ꮕ Ꮜ Ꮣ Ꮨ Ꮯ Ꮵ Ꮹ Ꮺ"

pub const pupils =
  "edition pupils fm xv; title pupils ᏗᏕᎶᏆᏍᏗ; label pupils fm ᏐᎢ; heading pupils ᎢᏤ"

// ᏅᏓ has three meanings, and its examples use a form and a word from the next lesson.
pub const sun_and_dog = "lx ᏅᏓ; ph nvda; ls 1; ge sun; xv ᏅᏓ ᏥᎪᏩᏘᎭ.; xe I see the sun.; ge moon"
  + "; xv ᎩᏟ ᏅᏓ ᎠᎪᏩᏘᎭ.; xe The dog sees the moon.; ge month"
  + "; lx ᎠᎪᏩᏘᎭ; ls 1; fm ᏥᎪᏩᏘᎭ; ge he or she sees it; lx ᎩᏟ; ph gitli; ls 2; ge dog"

pub const publish_command = "s w publish --out o"

// What `publish_command` has saved under a name such as "lesson-1".
pub fn page(name: Str) -> Text {
  read_file("o/{name}.html") else panic("there's no such page")
}

test "a glossary is printed for each lesson, or for the one that's asked for" with scenarios {
  with_words(typed("lx ᎠᎹ; ph ama; ge water; xv ᎠᎹ.; xe Water.; ls 1; ge salt; ls 2"), () => {
    first = "Lesson 1\n========\n\nᎠᎹ\n  Say: ama\n  • water\n    ᎠᎹ.\n      Water.\n"
    second = "Lesson 2\n========\n\nᎠᎹ\n  Say: ama\n  • salt\n"
    expect run_command("s w glossary") == CommandResult { stdout: "{first}\n{second}" }
    expect run_command("s w glossary --lesson 2") == CommandResult { stdout: second }
    expect run_command("s w glossary --lesson 3")
      == CommandResult { exit_code: 2, stderr: "wordkeeper: lesson 3 has nothing to show\n" }
  })
}

test "an empty field that has others beneath it is a dash or a bare bullet, with no label"
    with scenarios {
  words =
    "lx ᏅᏓ; ls 1; ps noun; ge sun; xv; xe It is sunny.; fig month; us in dates; fig; us in stories"
  with_words(typed(words), () => {
    more_tags = "tag ps note under lx:; tag fig meaning under lx: Also; tag us note under fig"
    write_settings(open_tags, "{more_tags}; {short_order}")
    expect run_command("s w glossary") == CommandResult {
      stdout: """
        Lesson 1
        ========

        ᏅᏓ
          noun
          • sun
            —
              It is sunny.
          • Also: month
            Note: in dates
          •
            Note: in stories

        """,
    }
  })
}

test "the outline is sorted and grouped, and hides restricted text" with scenarios {
  with_words(typed("lx ᏅᏓ; ge sun; ge moon; xv ᏅᏓ; lx ᎠᎹ; ge! hidden; ph ama; xv ᎠᎹ"), () => {
    expect run_command("s w outline").stdout == """
           5  \\lx ᎠᎹ
           6    \\ge [restricted]
           8      \\xv [restricted]
           7    \\ph ama

           1  \\lx ᏅᏓ
           2    \\ge sun
           3    \\ge moon
           4    \\xv [unclear] ᏅᏓ

      """
    expect run_command("s w outline --show-restricted").stdout.contains(`\ge [restricted] hidden`)
  })
}

test "check lists flags of different kinds together, in the order of the lines" with scenarios {
  words = "lx ᎠᎹ; cf ᎠᎹ; cf ᏥᎪᏩᏘᎭ; ge water; ls two"
    + "; lx ᎠᎪᏩᏘᎭ; fm ᏥᎪᏩᏘᎭ; ge sees it; xv; ge notices it; ls 2; lx DᎹ; ge salt"
  with_words(typed(words), () => {
    write_settings(open_tags, short_order)
    expect run_command("s w check") == CommandResult {
      exit_code: 1,
      stdout: """
        w:2: \\cf refers to its own entry
        w:5: \\ls should be a lesson's number, or several with commas between them
        w:8: \\ge has no lesson, though another meaning has; an empty lesson line says that's intended
        w:12: \\lx has “D” (U+0044), which isn't in the order of the letters

        """,
    }
  })
}

test "flags are check's output, go beside any other command's, and exit with 1" with scenarios {
  with_words(typed("lx Ꭰ"), () => {
    flag = "w:1: \\lx has no meaning\n"
    expect run_command("s w check") == CommandResult { exit_code: 1, stdout: flag }
    expect run_command("s w outline")
      == CommandResult { exit_code: 1, stdout: "     1  \\lx Ꭰ\n", stderr: flag }
  })
}

test "however a command ends, it first lists what check does" with scenarios {
  with_words(typed("lx Ꭰ; ls 1; ge a; ge b; xv Ꭰ; cf Ꭱ"), () => {
    write_file("lesson-1.html", "mine")
    (command, exit_code) = each(
      ("outline", 1),
      ("glossary", 1),
      ("untaught", 1),
      ("publish --out o", 1),
      ("glossary --lesson 3", 2),
      ("untaught --lesson 3", 2),
      ("publish --out .", 2),
      ("publish --out w", 2),
    )
    flags = run_command("s w check").stdout
    ended = run_command("s w {command}")
    expect not flags.is_empty() and ended.stderr.starts_with(flags) and ended.exit_code == exit_code
  })
}

test "a lesson that has nothing to show because of a flag comes with that flag" with scenarios {
  with_words(typed("lx Ꭰ; ge a; ge b; ls 3"), () => {
    expect run_command("s w glossary --lesson 3").stderr.starts_with(`w:4: \ls could belong to`)
  })
}

test "a field that's only declared for another kind of headword is flagged" with scenarios {
  with_words(typed("se Ꭰ; ge a"), () => {
    write_settings(samples.settings, "tag se headword")
    expect run_command("s w glossary")
      == CommandResult { exit_code: 1, stderr: "w:2: \\ge has no \\lx to belong to\n" }
  })
}

test "a missing file is reported" with scenarios {
  with_words("", () => {
    expect run_command("s x check")
      == CommandResult { exit_code: 2, stderr: "wordkeeper: \"x\": no such file or folder\n" }
  })
}

test "a word list that can't be understood is refused, with its line numbers" with scenarios {
  with_words("\\lx ᎠᎹ\nwater\n", () => {
    expect run_command("s w {each("check", "outline", "glossary", "untaught", "publish --out o")}")
      == CommandResult {
        exit_code: 2,
        stderr: """
          w:2: this line doesn't begin with a tag; keep each field on one line
          wordkeeper: nothing was made, since w has to be corrected first

          """,
      }
  })
}

test "a mistyped restricted line that's joined to the one before stops the run" with scenarios {
  (short, line) = each((`ge water \EL the elders' story`, 3), (`ge water; xv ᎠᎹ.; xe he\she`, 5))
  with_words(typed("lx ᎠᎹ; ls 1; {short}"), () => {
    expect run_command("s w {each("glossary", "publish --out o")}") == CommandResult {
      exit_code: 2,
      stderr: """
        w:{line}: a field can't hold a backslash; remove it, or if it begins a tag, begin a new line
        wordkeeper: nothing was made, since w has to be corrected first

        """,
    }

    expect read_file("o/lesson-1.html") is none
  })
}

test "settings that can't be understood are refused" with scenarios {
  with_words("", () => {
    write_settings(typed("tag lx headword; tag ge meaning under xl"))
    expect run_command("s w check") == CommandResult {
      exit_code: 2,
      stderr: """
        s:2: \\xl has to be declared above this line
        wordkeeper: nothing was made, since s has to be corrected first

        """,
    }
  })
}

test "wording for an edition that isn't declared stops the run" with scenarios {
  with_words(typed("lx Ꭰ; ls 1; ge a"), () => {
    write_settings(short_settings, "edition pupils xv; title pupil ᏗᏕᎶᏆᏍᏗ")
    expect run_command("s w {each("check", "glossary", "publish --out o")}") == CommandResult {
      exit_code: 2,
      stderr: """
        s:12: the edition “pupil” has to be declared above this line
        wordkeeper: nothing was made, since s has to be corrected first

        """,
    }
  })
}
