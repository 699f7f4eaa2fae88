// What an edition's glossary shows.
import server/scenarios { CommandResult, run_command }
import ../main { open_tags, pupils, short_settings, sun_and_dog, with_words, write_settings }
import ../samples { typed }

test "only the glossary takes an edition, and only one that's declared" with scenarios {
  with_words(typed(sun_and_dog), () => {
    write_settings(short_settings, "edition pupils xv")
    name = each("pupil", "Pupils")
    expect run_command("s w glossary --edition {name}") == CommandResult {
      exit_code: 2,
      stderr: "wordkeeper: the settings declare no edition “{name}”\n",
    }

    expect run_command("s w untaught --edition pupils").exit_code == 2
  })
}

test "declaring editions changes nothing that the other commands print" with scenarios {
  with_words(typed(sun_and_dog), () => {
    command = "s w {each("check", "outline", "glossary", "untaught")}"
    write_settings(short_settings)
    before = run_command(command)
    write_settings(short_settings, pupils)
    expect run_command(command) == before
  })
}

test "an edition that lists no tags has just the numbers and the headwords" with scenarios {
  with_words(typed(sun_and_dog), () => {
    write_settings(short_settings, "edition bare; label bare ge Ꭰ")
    expect run_command("s w glossary --edition bare")
      == CommandResult { stdout: "1\n=\n\nᎠᎪᏩᏘᎭ\n\nᏅᏓ\n\n2\n=\n\nᎩᏟ\n" }
    expect run_command("s w glossary --edition bare --lesson 2")
      == CommandResult { stdout: "2\n=\n\nᎩᏟ\n" }
    expect run_command("s w glossary --edition bare --lesson 3")
      == CommandResult { exit_code: 2, stderr: "wordkeeper: lesson 3 has nothing to show\n" }
  })
}

test "an edition's headwords are in the writers' order, in either script" with scenarios {
  headwords: List<Text> = ["tla", "ᎠᏓ", "Ꮣ", "la", "t-la", "ada", "a da"]
  with_words(headwords.map(word => typed("lx {word}; ls 1; ge x")).join(""), () => {
    write_settings(open_tags, "order Ꭰ=a t la Ꮣ=da tla; edition list")
    expect run_command("s w glossary --edition list")
      == CommandResult { stdout: "1\n=\n\na da\n\nᎠᏓ\n\nada\n\nt-la\n\nla\n\nᏓ\n\ntla\n" }
  })
}

test "the pupils' edition keeps two meanings' examples apart, and has no English" with scenarios {
  with_words(typed(sun_and_dog), () => {
    write_settings(short_settings, pupils)
    expect run_command("s w glossary --edition pupils") == CommandResult {
      stdout: """
        ᏗᏕᎶᏆᏍᏗ 1
        ========

        ᎠᎪᏩᏘᎭ
          ᏐᎢ: ᏥᎪᏩᏘᎭ

        ᏅᏓ
          •
            ᏅᏓ ᏥᎪᏩᏘᎭ.
          •
            ᎩᏟ ᏅᏓ ᎠᎪᏩᏘᎭ.

        ᎢᏤ
        --
        ᎩᏟ

        ᏗᏕᎶᏆᏍᏗ 2
        ========

        ᎩᏟ

        """,
    }
  })
}

test "a title's underline has a mark for each code point" with scenarios {
  with_words(typed("lx Ꭰ; ls 10; ge a"), () => {
    write_settings(short_settings, "edition a; title a Ꭰe\u{301}𐐀")
    expect run_command("s w glossary --edition a").stdout == "Ꭰe\u{301}𐐀 10\n=======\n\nᎠ\n"
  })
}

test "a form that an edition doesn't show isn't taught in it" with scenarios {
  with_words(typed(sun_and_dog), () => {
    write_settings(short_settings, "{pupils}; edition grade2 ph xv; heading grade2 ᎢᏤ ᏗᎧᏁᎢᏍᏗ")
    expect run_command("s w glossary --edition grade2 --lesson 1") == CommandResult {
      stdout: """
        1
        =

        ᎠᎪᏩᏘᎭ

        ᏅᏓ
          nvda
          •
            ᏅᏓ ᏥᎪᏩᏘᎭ.
          •
            ᎩᏟ ᏅᏓ ᎠᎪᏩᏘᎭ.

        ᎢᏤ ᏗᎧᏁᎢᏍᏗ
        ---------
        ᎩᏟ
        ᏥᎪᏩᏘᎭ

        """,
    }
  })
}

test "an edition lists a word once, though the full glossary has two remarks on it" with scenarios {
  with_words(typed("lx Ꭰ; ls 1; ge a; xv Ꭹ Ꭺ; xv k ꭹ; lx Ꭹ Ꭺ; ls 2; ge b"), () => {
    write_settings(short_settings, "edition a xv; heading a Ꭴ")
    expect run_command("s w glossary --lesson 1").stdout
      .contains("\nᎩ (taught in lesson 2)\nꭹ (not in the word list)\n")
    expect run_command("s w glossary --edition a --lesson 1").stdout.ends_with("\nᎤ\n-\nᎩ\nᎪ\nk\n")
  })
}

test "an edition brings back nothing restricted, and has a dash for a hidden example"
    with scenarios {
  words = "lx ᎠᎹ; ls 3; ge water; xv ᎠᎹ ᎠᏆᏚᎵᎭ.; xe I want water.; xv ᎠᎹ ᏥᎪᏩᏘᎭ.; el a story"
    + "; ge! a kept meaning; xv ᎠᎹ ᎠᎪᏩᏘᎭ.; xe A kept translation."
  with_words(typed(words), () => {
    write_settings(
      short_settings,
      "edition home ge xe el; title home Week; label home xe Say in Cherokee; heading home New words",
    )
    expect run_command("s w glossary --edition home") == CommandResult {
      stdout: "Week 3\n======\n\nᎠᎹ\n  • water\n    —\n      Say in Cherokee: I want water.\n",
    }
  })
}

test "an edition has no title or example that uses a restricted word" with scenarios {
  with_words(
    typed("lx! ᎤᏤᎵ; ge a kept word; lx ᎩᏟ; ls 1; ge dog; xv ᎩᏟ ᎤᏤᎵ.; xv ᎩᏟ ᏥᎪᏩᏘᎭ."),
    () => {
      write_settings(short_settings, "edition pupils xv; title pupils ᎤᏤᎵ ᏗᏕᎶᏆᏍᏗ")
      ended = run_command("s w glossary --edition pupils")
      expect ended.stdout == "1\n=\n\nᎩᏟ\n  •\n    ᎩᏟ ᏥᎪᏩᏘᎭ.\n"
      expect ended.exit_code == 1 and ended.stderr.starts_with("s:12: ")
    },
  )
}

test "a heading or a label that uses a restricted word counts as not given" with scenarios {
  with_words(typed("lx! Ꭴ; ge a; lx Ꭰ; ls 1; ge b; xv Ꭹ"), () => {
    write_settings(short_settings, "edition a xv; heading a Ꭴ; label a xv Ꭴ")
    expect run_command("s w glossary --edition a").stdout == "1\n=\n\nᎠ\n  •\n    Ꭹ\n"
  })
}
