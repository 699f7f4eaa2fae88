// The words that aren't taught yet, and the meanings that a glossary gives them.
import server/scenarios { CommandResult, run_command, write_file }
import ../main { open_tags, page, publish_command, short_order, with_words, write_settings }
import ../samples { typed }

const syllables = "Ꭰ Ꭴ Ꭹ Ꭺ Ꭽ Ꮅ Ꮉ Ꮕ Ꮖ Ꮜ Ꮣ Ꮤ Ꮧ Ꮨ Ꮪ Ꮯ Ꮵ Ꮹ Ꮺ"
const latin_letters = "a á d e g i l m n o s t u v w"

// Settings in which a meaning may be beneath another, and which have an edition.
fn nested_meanings(order: Str) -> Text {
  tags = "tag lx headword; tag ge meaning under lx; tag sub meaning under ge: Also"
    + "; tag xv example under ge sub; tag xe translation under xv; tag ls lesson under lx ge"
    + "; tag fm form under lx ge sub; tag nt note under lx ge"
  typed("{tags}; order {order}; edition home ge xv; heading home ᎢᏤ")
}

// What lesson 1 prints if it has just the dog, with these examples and untaught words.
fn dog_lesson(headword: Str, examples: [Str], untaught: [Str]) -> CommandResult {
  CommandResult {
    stdout: "Lesson 1\n========\n\n{headword}\n  • dog\n    {examples.join("\n    ")}\n"
      + "\nNot taught yet\n--------------\n{untaught.join("\n")}\n",
  }
}

const dog_and_water =
  "lx ᎩᏟ; ls 1; ge dog; xv ᎩᏟ ᎠᎹ ᎠᏗᏔ.; xv ᎩᏟ ᏅᏓ.; lx ᎠᎹ; ls 2; ge water; lx ᏅᏓ; ge sun; ge moon"

test "words that aren't taught yet end a glossary, and are listed by themselves" with scenarios {
  with_words(typed("lx ᎩᏟ; ls 1; ge dog; xv ᎩᏟ ᎠᎹ ᎠᏗᏔᏍᎦ.; lx ᎠᎹ; ls 2; ge water"), () => {
    expect run_command("s w glossary --lesson 1").stdout.ends_with(
      "\n\nNot taught yet\n--------------\nᎠᎹ (taught in lesson 2): water\nᎠᏗᏔᏍᎦ (not in the word list)\n"
    )
    expect run_command("s w untaught").stdout
      == "Lesson 1, line 4: ᎠᎹ (taught in lesson 2)\nLesson 1, line 4: ᎠᏗᏔᏍᎦ (not in the word list)\n"
    expect run_command("s w untaught --lesson 2") == CommandResult {}
  })
}

test "one lesson's list has no number, and no word that the lesson itself teaches" with scenarios {
  words = "lx ᎩᏟ; ls 1, 2; ge dog; xv ᎩᏟ 2 ᏪᏌ ᎠᎹ ᏅᏓ.; lx ᎠᎹ; ls 2; ge water; lx ᏅᏓ; ls 10; ge sun"
  with_words(typed(words), () => {
    write_settings(open_tags, short_order)
    expect run_command("s w untaught --lesson 2") == CommandResult {
      stdout: """
        Lesson 2, line 4: ᏅᏓ (taught in lesson 10)
        Lesson 2, line 4: ᏪᏌ (not in the word list)

        """,
    }
  })
}

test "another apostrophe makes another spelling in teaching, references and sorting"
    with scenarios {
  with_words(typed("lx a'ma; ls 1; ge open; xv a’ma a'ma."), () => {
    write_settings(samples.settings, "order a d m '")
    expect run_command("s w untaught")
      == CommandResult { stdout: "Lesson 1, line 4: a’ma (not in the word list)\n" }

    write_file("w", typed("lx a'da; ge x; lx a’ma; cf a’da; ge y"))
    ended = run_command("s w outline")
    expect ended.stdout.starts_with(`     3  \lx a’ma`)
    expect ended.stderr == "w:4: \\cf refers to “a’da”, but no entry has that headword or form\n"
  })
}

test "another tone mark makes another word in teaching, meanings and references" with scenarios {
  words = "lx ama˥; ls 3; ge water; lx ama˩; ls 1; ge salt; xv ama˩ ama˥ a˥da; cf da˩"
  with_words(typed("{words}; lx da˥; ls 2; ge dog"), () => {
    write_settings(samples.settings, "order a d m")
    ended = run_command("s w glossary --lesson 1")
    expect ended.stdout == """
      Lesson 1
      ========

      ama˩
        • salt
          ama˩ ama˥ a˥da

      Not taught yet
      --------------
      ama˥ (taught in lesson 3): water
      a˥da (not in the word list)

      """
    expect ended.exit_code == 1 and ended.stderr.contains(`w:8: \cf refers to “da˩”, but no entry`)
  })
}

test "a glossary and its page say what an untaught word means" with scenarios {
  with_words(typed(dog_and_water), () => {
    write_settings(nested_meanings(syllables))
    first = dog_lesson(
      "ᎩᏟ",
      ["ᎩᏟ ᎠᎹ ᎠᏗᏔ.", "ᎩᏟ ᏅᏓ."],
      [
        "ᎠᎹ (taught in lesson 2): water",
        "ᎠᏗᏔ (not in the word list)",
        "ᏅᏓ (not in any lesson): sun; moon",
      ],
    )
    expect run_command("s w glossary")
      == CommandResult { stdout: "{first.stdout}\nLesson 2\n========\n\nᎠᎹ\n  • water\n" }

    _ = run_command(publish_command)
    expect page("lesson-1").contains(">ᏅᏓ</span> (not in any lesson): sun; moon</li>")
  })
}

test "the writers' list of untaught words has no meanings, and nor has an edition's"
    with scenarios {
  with_words(typed(dog_and_water), () => {
    write_settings(nested_meanings(syllables))
    expect run_command("s w untaught") == CommandResult {
      stdout: """
        Lesson 1, line 4: ᎠᎹ (taught in lesson 2)
        Lesson 1, line 4: ᎠᏗᏔ (not in the word list)
        Lesson 1, line 5: ᏅᏓ (not in any lesson)

        """,
    }

    expect run_command("s w glossary --edition home --lesson 1") == CommandResult {
      stdout: "1\n=\n\nᎩᏟ\n  • dog\n    ᎩᏟ ᎠᎹ ᎠᏗᏔ.\n    ᎩᏟ ᏅᏓ.\n\nᎢᏤ\n--\nᎠᎹ\nᎠᏗᏔ\nᏅᏓ\n",
    }

    _ = run_command(publish_command)
    expect page("home-lesson-1").contains("\n<li><span class='word'>ᎠᎹ</span></li>\n")
  })
}

test "an untaught headword has the text of each meaning, with no label, note or example"
    with scenarios {
  words = "lx ᎩᏟ; ls 1; ge dog; xv ᎩᏟ ᏅᏓ.; lx ᏅᏓ; ge sun; nt by day; ls 5; ge moon; ls 3; sub month"
    + "; ge; xv ᏅᏓ.; xe The sun.; ls 3"
  with_words(typed(words), () => {
    write_settings(nested_meanings(syllables))
    expect run_command("s w glossary --lesson 1")
      == dog_lesson("ᎩᏟ", ["ᎩᏟ ᏅᏓ."], ["ᏅᏓ (taught in lesson 3): sun; moon; month"])
  })
}

test "an untaught form has its entry's meanings, or the one that it's beneath" with scenarios {
  words = "lx ᎩᏟ; ls 1; ge dog; xv ᎩᏟ ᏥᎪᏩᏘᎭ.; xv ᎩᏟ ᎠᏆᏚᎵᎭ."
    + "; lx ᎠᎪᏩᏘᎭ; ls 2; fm ᏥᎪᏩᏘᎭ; ge sees it; ge notices it"
    + "; lx ᎤᏚᎵᎭ; ls 2; ge wants it; fm ᎠᏆᏚᎵᎭ; sub wishes for it; ge needs it"
  with_words(typed(words), () => {
    write_settings(nested_meanings(syllables))
    expect run_command("s w glossary --lesson 1") == dog_lesson(
      "ᎩᏟ",
      ["ᎩᏟ ᏥᎪᏩᏘᎭ.", "ᎩᏟ ᎠᏆᏚᎵᎭ."],
      ["ᎠᏆᏚᎵᎭ (taught in lesson 2): wants it", "ᏥᎪᏩᏘᎭ (taught in lesson 2): sees it; notices it"],
    )
  })
}

test "an untaught word has the meanings of all that match it, each once" with scenarios {
  words = typed("lx gitli; ls 1; ge dog; xv Ama gitli áma.; lx wesa; ls 4; fm ama; ge cat")
    + typed("lx ama; ls 3; ge water; ge Water; lx áma; ls 2")
    + "\\ge salt; table salt\n"
    + typed("lx ama; ge water; ge <a> stream")
  with_words(words, () => {
    write_settings(nested_meanings(latin_letters))
    expect run_command("s w glossary --lesson 1") == dog_lesson(
      "gitli",
      ["Ama gitli áma."],
      [
        "Ama (taught in lesson 3): cat; water; Water; <a> stream",
        "áma (taught in lesson 2): salt; table salt",
      ],
    )
  })
}

test "a phrase gives its words no meaning, and a word with none has no colon" with scenarios {
  words = "lx gitli; ls 1; ge dog; xv gitli ama ganvgo, nvda.; lx ama ganvgo; ls 2; ge spring"
    + "; lx ama; ls 3; ge water; lx nvda; ls 2; ge; xv nvda."
  with_words(typed(words), () => {
    write_settings(nested_meanings(latin_letters))
    expect run_command("s w glossary --lesson 1") == dog_lesson(
      "gitli",
      ["gitli ama ganvgo, nvda."],
      [
        "ama (taught in lesson 2): water",
        "ganvgo (taught in lesson 2)",
        "nvda (taught in lesson 2)",
      ],
    )
  })
}

test "a word that's listed with two remarks has its meanings after both" with scenarios {
  words = "lx ᎩᏟ; ls 1; ge dog; xv Ꭰ Ꭴ; xv ꭰ; lx Ꭰ Ꭴ; ls 2; ge a; lx Ꭰ; ge b"
  with_words(typed(words), () => {
    expect run_command("s w glossary --lesson 1") == dog_lesson(
      "ᎩᏟ",
      ["Ꭰ Ꭴ", "ꭰ"],
      ["Ꭰ (taught in lesson 2): b", "ꭰ (not in any lesson): b", "Ꭴ (taught in lesson 2)"],
    )
  })
}

test "no untaught word is given a meaning that's restricted or uses a restricted word"
    with scenarios {
  words = "lx ᎩᏟ; ls 1; ge dog; xv Ꭰ Ꭱ Ꭲ; lx Ꭰ; ge! hidden; fm Ꭱ; ge open; ge hidden Ꭴ"
    + "; lx Ꭲ; ge! hidden; lx! Ꭰ; fm Ꭴ; ge hidden; lx Ꭱ; ge own"
  with_words(typed(words), () => {
    expected = dog_lesson(
      "ᎩᏟ",
      ["Ꭰ Ꭱ Ꭲ"],
      ["Ꭰ (not in any lesson): open", "Ꭱ (not in any lesson): own", "Ꭲ (not in any lesson)"],
    )
    flag = "w:9: \\ge uses the restricted word on line 13; reword it, or restrict it too\n"
    expect run_command("s w glossary") == CommandResult { ..expected, exit_code: 1, stderr: flag }

    _ = run_command(publish_command)
    expect page("lesson-1").contains(": open</li>") and not page("lesson-1").contains("hidden")
  })
}
