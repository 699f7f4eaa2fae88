import ./drafts { Draft, Plan }
import ./handouts
import ./plain_text
import ./samples { dictionary_of, typed }
import ./tags { Role }

fn handouts_of(settings: [u8], words: Str) -> List<Handout> {
  handouts.in_full(dictionary_of(settings, words))
}

fn inside(html: Str, start: Str, end: Str) -> Str? { html.strip_prefix(start)?.strip_suffix(end) }

// Gives the text that a browser shows, and fails the test if any of it would be taken as markup.
fn unescaped(html: Str) -> Text {
  expect not html.has('<')

  var out = ""
  for at, piece in html.split('&').list() {
    if at == 0 {
      out.add(piece)
      continue
    }

    (name, rest) = piece.cut(';')
    out.add(match name {
      "amp" => "&"
      "lt" => "<"
      "gt" => ">"
      "quot" => "\""
      "#39" => "'"
      else => panic("a bare & could be read as an entity")
    })

    out.add(rest else panic("an entity ends with a semicolon"))
  }

  out
}

fn read_paragraph(line: Str) -> Text? {
  (role, after_role) = (try inside(line, "<p class='", "</p>")).cut_text("' style='margin-left: ")
  (depth, content) = (try after_role).cut_text("em'>")
  (label, after_label) = (try content).cut_text(":</span> ")
  shown = if after_label is some(rest) {
    unescaped(try label.strip_prefix("<span class='label'>")) + ": " + unescaped(rest)
  } else {
    unescaped(label)
  }

  indent = "  ".repeat(try u8.of(try depth.to_int()))
  if (try Role.from_name(role)) != :meaning { return "{indent}{shown}\n" }
  if shown.is_empty() { "{indent}•\n" } else { "{indent}• {shown}\n" }
}

fn underlined(title: Str, mark: Str) -> Text { "{title}\n{mark.repeat(title.char_count())}\n" }

fn read_line(line: Str) -> Text? {
  if inside(line, "<h1>", "</h1>") is some(title) { return underlined(unescaped(title), "=") }
  if inside(line, "<h2>", "</h2>") is some(title) {
    return "\n" + underlined(unescaped(title), "-")
  }

  if inside(line, "<li style='white-space: pre-wrap'><span class='word'>", "</li>") is some(item) {
    return unescaped(item.replace("</span> (", " (")) + "\n"
  }

  // Any other item has its spaces run together by a browser, so it mustn't have meanings.
  if inside(line, "<li><span class='word'>", "</li>") is some(item) and not item.contains("): ") {
    return unescaped(item.replace("</span> (", " (").trim_suffix("</span>")) + "\n"
  }

  match line {
    "<article>" => "\n"
    "</article>" | "<ul>" | "</ul>" | "</html>" => ""
    else => read_paragraph(line)
  }
}

// Reads a page back, and lays out what it shows as the printed glossary does.
fn read_back(page: Str) -> Text {
  body = page.cut_text("</style>").1 else panic("the style comes before the body")
  body.trim().lines().map(line => read_line(line) else "unexpected markup: {line}\n").join("")
}

test "a page has all that the printed glossary has, in its order, and nothing else" (seed: u64) {
  for offset in 0..10 {
    draft = Draft(seed +% u64(offset))
    for handout in handouts_of(draft.settings(), draft.word_list()) {
      expect read_back(text(handout)) == plain_text.glossary_text(handout)
    }
  }
}

test "so has an edition's page, and its tab has the same title" (seed: u64) {
  for offset in 0..13 {
    draft = Draft(seed +% u64(offset))
    settings = draft.settings() + Plan(seed +% u64(offset)).settings
    dictionary = dictionary_of(settings, draft.word_list())
    for handout in handouts.for_edition(dictionary, dictionary.editions[0]) {
      (page, printed) = (text(handout), plain_text.glossary_text(handout))
      expect read_back(page) == printed
      expect page.lines().filter_map(line => inside(line, "<title>", "</title>")).map(unescaped)
        == [printed.lines()[0]]
    }
  }
}

test "an empty meaning has no label on a page, as in the printed glossary" {
  settings =
    concat([samples.settings, typed("tag sn meaning under lx: Sense; tag de note under sn")])
  page = text(handouts_of(settings, typed("lx Ꭰ; ls 1; sn; de a"))[0])
  expect read_back(page) == "Lesson 1\n========\n\nᎠ\n  •\n    Note: a\n"
}

test "a page has every kind of field" {
  words = typed(
    "lx ᎠᎹ; ls 1; ph ama; fm ᎠᎹᏱ; cf Ꭱ; ge water; xv ᎠᎹ Ꭱ Ꭲ Ꭳ; xe I drink.; nt cold; ge; xv; xe ice"
      + "; lx Ꭱ; ls 2; ge b; lx Ꭲ; ge c"
  )
  expect read_back(text(handouts_of(samples.settings, words)[0])) == """
    Lesson 1
    ========

    ᎠᎹ
      Say: ama
      Form: ᎠᎹᏱ
      See also: Ꭱ
      • water
        ᎠᎹ Ꭱ Ꭲ Ꭳ
          I drink.
          Note: cold
      •
        —
          ice

    Not taught yet
    --------------
    Ꭱ (taught in lesson 2): b
    Ꭲ (not in any lesson): c
    Ꭳ (not in the word list)

    """
}

test "a very long entry and a long list of untaught words are printed and published whole" {
  var words = "\\lx Ꭰ\n\\ls 1\n", rows = "", untaught = ""
  for number in 0..500 {
    word = "Ꭱ{number.zero_pad(3)}"
    words.add("\\ge meaning {number}\n\\xv {word}\n")
    rows.add("  • meaning {number}\n    {word}\n")
    untaught.add("{word} (not in the word list)\n")
  }

  expected = "Lesson 1\n========\n\nᎠ\n{rows}\nNot taught yet\n--------------\n{untaught}"
  handout = handouts_of(samples.settings, words)[0]
  expect plain_text.glossary_text(handout) == expected and read_back(text(handout)) == expected
}

test "a page shows any text just as it was typed" (middle: Text) {
  // A backslash or a control character could make it something other than one field.
  spelling = "Ꭰ"
    + middle.chars.filter(c => c != '\\' and not c.is_unsafe_to_print()).map(c => "{c}").join("")
    + "Ꮉ"
  words = "\\lx {spelling}\n\\ge {spelling}\n\\xv {spelling}\n\\nt {spelling}\n\\ls 1"
  expect handouts_of(samples.settings, words).map(handout => read_back(text(handout))) == [
    "Lesson 1\n========\n\n{spelling}\n  • {spelling}\n    {spelling}\n      Note: {spelling}\n",
  ]
}

test "accents, capitals, spaces and what looks like markup all reach the page unchanged" {
  spelling = each("a\u{301}ma", "áma", "Ꭰꮉ", "Ꭰ  Ꮉ", "Ꭰ\u{ad}Ꮉ", "a²ma’", "&amp; <!-- \"Ꭰ'")
  page = text(handouts_of(samples.settings, "\\lx {spelling}\n\\ls 1\n\\ge {spelling}")[0])
  expect read_back(page) == "Lesson 1\n========\n\n{spelling}\n  • {spelling}\n"
  expect page.contains(`<meta charset="utf-8">`) and page.contains("white-space: pre-wrap")
}

test "an untaught word's meaning is printed and published just as it was typed" (middle: Text) {
  meaning = each("a  \t<b>&amp; \"a\u{301}'", "a")
    + middle.chars.filter(c => c != '\\' and not c.is_unsafe_to_print()).map(c => "{c}").join("")
    + "z"
  words = typed("lx Ꭰ; ls 1; ge a; xv Ꭱ; lx Ꭱ") + "\\ge {meaning}"
  handout = handouts_of(samples.settings, words)[0]
  printed = plain_text.glossary_text(handout)
  expect printed.ends_with("\nᎡ (not in any lesson): {meaning}\n")
  expect read_back(text(handout)) == printed
}
