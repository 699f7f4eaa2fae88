// That no command shows a restricted field, or any text that uses a restricted word.
import server/scenarios { CommandResult, run_command, write_file }
import ../drafts { Draft, Typed }
import ../main {
  open_tags, page, publish_command, short_order, short_settings, with_words, write_settings,
}
import ../model { Model }
import ../samples { typed }

test "what a review left out is in no command's glossary, list of words or page" with scenarios {
  words = "lx Ꭰ; ls 1; cf Ꭰ; cf Ꭱ; ge a; xv Ꭲ ᏅᏓ; xe hidden; lx! ᏅᏓ; ge b"
  with_words(typed(words), () => {
    flags = """
      w:3: \\cf refers to its own entry
      w:4: \\cf refers to “Ꭱ”, but no entry has that headword or form
      w:6: \\xv uses the restricted word on line 8; reword it, or restrict it too

      """
    expect run_command("s w glossary")
      == CommandResult { exit_code: 1, stdout: "Lesson 1\n========\n\nᎠ\n  • a\n", stderr: flags }
    expect run_command("s w untaught") == CommandResult { exit_code: 1, stderr: flags }
    expect run_command(publish_command)
      == CommandResult { exit_code: 1, stdout: "Saved 1 page in o.\n", stderr: flags }

    first_page = page("lesson-1")
    write_file("w", typed("lx Ꭰ; ls 1; ge a"))
    _ = run_command(publish_command)
    expect first_page == page("lesson-1")
  })
}

test "a lesson whose only meaning is restricted has nothing to show" with scenarios {
  with_words(typed("lx ᏅᏓ; ge sun; ls 1; ge! kept; ls 2"), () => {
    write_settings(open_tags, short_order)
    expect run_command("s w glossary --lesson 2")
      == CommandResult { exit_code: 2, stderr: "wordkeeper: lesson 2 has nothing to show\n" }
  })
}

test "an outline that's asked for the restricted text still marks each line of it" with scenarios {
  words = "lx ᏅᏓ; ge sun; ge moon; xv ᏅᏓ.; lx ᎠᎹ; ge! kept; ph ama; xv ᎠᎹ.; xe Kept too."
  with_words(typed(words), () => {
    write_settings(open_tags, short_order)
    ended = run_command("s w outline --show-restricted")
    expect ended.exit_code == 1 and ended.stderr.starts_with(`w:4: \xv could belong to`)
    expect ended.stdout == """
           5  \\lx ᎠᎹ
           6    \\ge [restricted] kept
           8      \\xv [restricted] ᎠᎹ.
           9        \\xe [restricted] Kept too.
           7    \\ph ama

           1  \\lx ᏅᏓ
           2    \\ge sun
           3    \\ge moon
           4    \\xv [unclear] ᏅᏓ.

      """
  })
}

test "a restricted headword of a second kind covers the lines that are out of place"
    with scenarios {
  (declaration, headword) = each(("nm headword", "nm!"), ("nm restricted headword", "nm"))
  words = "{headword} ᏅᏓ; fm ᎩᏟ; cf ᏪᏌ; ge secret; lx ᎠᎹ; ls 1; ge water; xv ᎠᎹ ᎩᏟ"
  with_words(typed(words), () => {
    write_settings(short_settings, "tag {declaration}")
    expect run_command("s w glossary") == CommandResult {
      exit_code: 1,
      stdout: "Lesson 1\n========\n\nᎠᎹ\n  • water\n",
      stderr: """
        w:2: \\fm is out of place; if it belongs to the \\ge on line 4, move it below that line
        w:3: \\cf is out of place; if it belongs to the \\ge on line 4, move it below that line
        w:3: \\cf refers to a word, but no entry has that headword or form
        w:4: \\ge has no \\lx to belong to
        w:8: \\xv uses the restricted word on line 2; reword it, or restrict it too

        """,
    }

    expect run_command("s w outline").stdout.ends_with("""
           1  \\nm [restricted]
           2    \\fm [unclear] [restricted]
           3    \\cf [unclear] [restricted]
           4    \\ge [unclear] [restricted]

      """)
  })
}

test "in any hierarchy, nothing in a restricted headword's entry is shown unless it's asked for" (
  seed: u64,
) with scenarios {
  // The kinds of headword are swapped, so that many lines are out of place.
  draft = Draft(seed)
  lines = draft.lines.map(line => match line.kind {
    :lx => Typed { ..line, kind: :hw, is_marked: true }
    :hw => Typed { ..line, kind: :lx, is_marked: true }
    else => Typed { ..line, text: "hidden" }
  })

  with_words(Draft { ..draft, lines }.word_list(), () => {
    write_settings(draft.settings())
    ended = run_command("s w outline")
    expect ended.stdout.count("[restricted]\n") == lines.size
    expect not ended.stderr.contains("hidden")
    expect run_command("s w outline --show-restricted").stdout.count("hidden")
      == lines.count(line => line.text == "hidden")
  })
}

test "a restricted word with a curled apostrophe is flagged and left out" with scenarios {
  words = "lx! a'ma; ge hidden; lx da; ls 1; ge open; xv da a’ma.; xe One.; xv da.; xe Two."
  with_words(typed(words), () => {
    write_settings(samples.settings, "order a d m '")
    expect run_command("s w glossary") == CommandResult {
      exit_code: 1,
      stdout: "Lesson 1\n========\n\nda\n  • open\n    da.\n      Two.\n",
      stderr: "w:6: \\xv uses the restricted word on line 1; reword it, or restrict it too\n",
    }
  })
}

test "a restricted word with ʼ is found with another apostrophe, but not with none" with scenarios {
  start = "lx! aʼma; ge hidden; lx! ʼada; ge hidden too; lx da; ls 1; ge open"
  with_words(typed("{start}; xv da a'ma.; xe One.; xv ‘ada da.; xe Two.; xv da ama."), () => {
    write_settings(samples.settings, "order a d m ʼ")
    expect run_command("s w check") == CommandResult {
      exit_code: 1,
      stdout: """
        w:8: \\xv uses the restricted word on line 1; reword it, or restrict it too
        w:10: \\xv uses the restricted word on line 3; reword it, or restrict it too

        """,
    }
  })
}

test "an apostrophe that isn't in the order may be typed as any gap, but can't be left out"
    with scenarios {
  words = "lx! a'da; ge kept; lx! note; ge kept too; lx ma; ls 1; ge open; nt plain"
    + "; xv ma a´da.; xv ma aʼda.; xv ma a da.; xv ma ada."
  with_words(typed(words), () => {
    write_settings(open_tags, "order a d e m n o t")
    expect run_command("s w glossary") == CommandResult {
      exit_code: 1,
      stdout: "Lesson 1\n========\n\nma\n  • open\n    plain\n    ma ada.\n"
        + "\nNot taught yet\n--------------\nada (not in the word list)\n",
      stderr: """
        w:9: \\xv uses the restricted word on line 1; reword it, or restrict it too
        w:10: \\xv uses the restricted word on line 1; reword it, or restrict it too
        w:11: \\xv uses the restricted word on line 1; reword it, or restrict it too

        """,
    }
  })
}

test "a restricted word isn't let through by one with another tone mark" with scenarios {
  words = "lx! ama˥; ge secret; lx ama˩; ls 1; ge salt; xv ama˩ ama˥; xv ama˩; xv ama˩ `dama`"
  with_words(typed("{words}; lx! dama; ge hidden"), () => {
    write_settings(samples.settings, "order a d m")
    expect run_command("s w glossary") == CommandResult {
      exit_code: 1,
      stdout: "Lesson 1\n========\n\nama˩\n  • salt\n    ama˩\n",
      stderr: """
        w:1: \\lx has “˥” (U+02E5), which isn't in the order of the letters
        w:3: \\lx has “˩” (U+02E9), which isn't in the order of the letters
        w:6: \\xv uses the restricted word on line 1; reword it, or restrict it too
        w:8: \\xv uses the restricted word on line 9; reword it, or restrict it too

        """,
    }
  })
}

test "every command flags wording that uses a restricted word, ahead of the other flags"
    with scenarios {
  (ending, other_flag) = each(("ge b", ""), ("ge b; lx Ꭹ", "w:6: \\lx has no meaning\n"))
  with_words(typed("lx! ᎤᏤᎵ; ge a; lx Ꭰ; ls 1; {ending}"), () => {
    write_settings(short_settings, "edition pupils xv; title pupils ᎤᏤᎵ ᏗᏕᎶᏆᏍᏗ")
    flags =
      "s:12: \\title uses the restricted word on line 1 of the word list; reword it\n{other_flag}"
    expect run_command("s w check") == CommandResult { exit_code: 1, stdout: flags }
    for command in ["outline", "glossary", "untaught", "publish --out o"] {
      ended = run_command("s w {command}")
      expect ended.exit_code == 1 and ended.stderr == flags
    }

    expect run_command("s w glossary --lesson 2")
      == CommandResult { exit_code: 2, stderr: "{flags}wordkeeper: lesson 2 has nothing to show\n" }
  })
}

test "a tag's label that uses a restricted word counts as not given, and is flagged with the wording"
    with scenarios {
  with_words(typed("lx! ᏅᏓ; ge sun; lx ᎠᎹ; ls 1; ph ama; ge water; st cold; xv ᎠᎹ ᏅᏓ"), () => {
    write_settings(
      short_settings,
      "tag st note under ge: From the ᏅᏓ story; edition pupils st; title pupils ᏅᏓ"
        + "; tag sy note under lx: Unlike ᏅᏓ",
    )
    flags = """
      s:11: \\tag uses the restricted word on line 1 of the word list; reword it
      s:13: \\title uses the restricted word on line 1 of the word list; reword it
      s:14: \\tag uses the restricted word on line 1 of the word list; reword it
      w:8: \\xv uses the restricted word on line 1; reword it, or restrict it too

      """
    expect run_command("s w glossary") == CommandResult {
      exit_code: 1,
      stdout: "Lesson 1\n========\n\nᎠᎹ\n  Say: ama\n  • water\n    Note: cold\n",
      stderr: flags,
    }

    expect run_command("s w check") == CommandResult { exit_code: 1, stdout: flags }
    expect run_command(publish_command).stderr == flags
    expect page("lesson-1").contains(">Note:</span> cold</p>")
      and not page("lesson-1").contains("ᏅᏓ")
  })
}

test "a role's own label isn't printed either, if it's a restricted word" with scenarios {
  with_words(typed("lx! note; ge a; lx Ꭰ; ls 1; fm Ꭹ; ge b; nt c"), () => {
    write_settings(samples.settings, "order e n o t")
    expect run_command("s w glossary")
      == CommandResult { stdout: "Lesson 1\n========\n\nᎠ\n  Form: Ꭹ\n  • b\n    c\n" }
  })
}

test "whatever the labels are, the glossaries are the model's, and so are the settings' flags" (
  seed: u64,
) with scenarios {
  draft = Draft(seed)
  with_words(draft.word_list(), () => {
    write_settings(draft.settings())
    ended = run_command("s w glossary")
    expected = Model(draft)
    expect ended.stdout == expected.printed().map(each => each.glossary).join("\n")
    expect ended.stderr.lines().filter_map(flag => flag.strip_prefix("s:")?.cut(':').0.to_int())
      == expected.flagged_labels()
  })
}
