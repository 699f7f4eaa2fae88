// These tests run the real main on a simulated machine.
import server/scenarios { CommandResult, run_command, write_file }
import ./samples { typed }

// Starts with the sample's settings in the file "s", and this word list in "w".
fn with_words(words: [u8], scene: fn()) {
  scenarios.run(main, autostart: false, files: [("s", samples.settings), ("w", words)], scene)
}

test "a word list that can't be understood is refused, with its line numbers" with scenarios {
  with_words("\\lx ᎠᎹ\nwater\n", () => {
    expect run_command("s w {each("check", "outline", "glossary", "untaught")}") == CommandResult {
      exit_code: 2,
      stderr: """
        w:2: this line doesn't begin with a tag; keep each field on one line
        wordkeeper: nothing was made, since w has to be corrected first

        """,
    }
  })
}

test "settings that can't be understood are refused" with scenarios {
  with_words("", () => {
    write_file("s", typed("tag lx headword; tag ge meaning under xl"))
    expect run_command("s w check") == CommandResult {
      exit_code: 2,
      stderr: """
        s:2: \\xl has to be declared above this line
        wordkeeper: nothing was made, since s has to be corrected first

        """,
    }
  })
}

test "a missing file is reported" with scenarios {
  with_words("", () => {
    expect run_command("s x check")
      == CommandResult { exit_code: 2, stderr: "wordkeeper: \"x\": no such file or folder\n" }
  })
}

test "the outline is sorted and grouped, and hides restricted text" with scenarios {
  with_words(typed("lx ᏅᏓ; ge sun; ge moon; xv ᏅᏓ; lx ᎠᎹ; ge! hidden; ph ama; xv ᎠᎹ"), () => {
    expect run_command("s w outline").stdout == """
           5  \\lx ᎠᎹ
           6    \\ge [restricted]
           8      \\xv [restricted]
           7    \\ph ama

           1  \\lx ᏅᏓ
           2    \\ge sun
           3    \\ge moon
           4    \\xv [unclear] ᏅᏓ

      """
    expect run_command("s w outline --show-restricted").stdout.contains(`\ge [restricted] hidden`)
  })
}

test "flags are check's output, go beside any other command's, and exit with 1" with scenarios {
  with_words(typed("lx Ꭰ"), () => {
    flag = "w:1: \\lx has no meaning\n"
    expect run_command("s w check") == CommandResult { exit_code: 1, stdout: flag }
    expect run_command("s w outline")
      == CommandResult { exit_code: 1, stdout: "     1  \\lx Ꭰ\n", stderr: flag }
  })
}

test "a glossary is printed for each lesson, or for the one that's asked for" with scenarios {
  with_words(typed("lx ᎠᎹ; ph ama; ge water; xv ᎠᎹ.; xe Water.; ls 1; ge salt; ls 2"), () => {
    first = "Lesson 1\n========\n\nᎠᎹ\n  Say: ama\n  • water\n    ᎠᎹ.\n      Water.\n"
    second = "Lesson 2\n========\n\nᎠᎹ\n  Say: ama\n  • salt\n"
    expect run_command("s w glossary") == CommandResult { stdout: "{first}\n{second}" }
    expect run_command("s w glossary --lesson 2") == CommandResult { stdout: second }
    expect run_command("s w glossary --lesson 3")
      == CommandResult { exit_code: 2, stderr: "wordkeeper: lesson 3 has nothing to show\n" }
  })
}

test "words that aren't taught yet end a glossary, and are listed by themselves" with scenarios {
  with_words(typed("lx ᎩᏟ; ls 1; ge dog; xv ᎩᏟ ᎠᎹ ᎠᏗᏔᏍᎦ.; lx ᎠᎹ; ls 2; ge water"), () => {
    expect run_command("s w glossary --lesson 1").stdout.ends_with(
      "\n\nNot taught yet\n--------------\nᎠᎹ (taught in lesson 2)\nᎠᏗᏔᏍᎦ (not in the word list)\n"
    )
    expect run_command("s w untaught").stdout
      == "Lesson 1, line 4: ᎠᎹ (taught in lesson 2)\nLesson 1, line 4: ᎠᏗᏔᏍᎦ (not in the word list)\n"
    expect run_command("s w untaught --lesson 2") == CommandResult {}
  })
}
