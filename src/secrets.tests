import ./samples { typed }
import ./setup
import ./word_list

// Returns the line of the restricted spelling that each text uses. The order has the sample's
// letters, and then those of `order`.
fn lines_used(order: Str, short: Str, texts: [Text]) -> List<Int?> {
  declared = setup.read(concat([samples.settings, typed("order {order}")]))
  secrets = Secrets(word_list.read(typed(short), declared), declared.alphabet)
  texts.map(text => secrets.used_in(text))
}

test "two restricted spellings with the same letters are both found" {
  texts: List<Text> = ["ᎩᏟ ᎠᎹᏯ.", "ᎩᏟ ᎠᎹ Ꮿ."]
  expect lines_used("", "lx! ᎠᎹᏯ; ge first; lx! ᎠᎹ Ꮿ; ge second", texts) == [1, 3]
}

// Whether a word ends after each of the first three letters.
data Division { ends: [Bool; 3] }

fn Division.spell(self, gap: Str) -> Text {
  between = @ends.map(is_end => if is_end { gap } else { "" })
  "Ꭰ{between[0]}Ꮉ{between[1]}Ꮿ{between[2]}Ꮣ"
}

test "however many restricted spellings have the same letters, each is found, and no other" (
  restricted: List<Division>,
) {
  used = Division { ends: [each(false, true), each(false, true), each(false, true)] }
  forms = restricted.map(division => "; fm! {division.spell(" ")}").join("")
  line = restricted.find(used).map(at => at + 2)
  expect lines_used("", "lx Ꭱ{forms}", ["Ꭱ {used.spell(" ")}.", used.spell("-")]) == [line, line]
}

test "a restricted word is found after an unrestricted stem with its letters" {
  expect lines_used("", "lx! ᏅᏓ; ge a; lx -ᏅᏓ-; ge b", ["Compare -ᏅᏓ- with ᏅᏓ."]) == [1]
}

// Each is entered on the line that its position gives. All but the first hold a restricted word.
table Use | text: Str | is_restricted: Bool {
  plain   | "Ꭰ"       | false
  word    | "ᏅᏓ"      | true
  stem    | "-ᏅᏓ-"    | false
  longer  | "ᏅᏓ?"     | false
  phrase  | "ᏅᏓ? Ꭱ"   | true
  pair    | "Ꭲ Ꭳ"     | true
  joined  | "Ꭲ-Ꭳ"     | false
}

test "whatever unrestricted words a text has, its first restricted one is found" {
  short = Use.all.map(use => "lx{if use.is_restricted { "!" } else { "" }} {use.text}").join("; ")
  first = each(Use.all)
  lists = Use.all.flat_map(second => Use.all.map(third => [first, second, third]))
  texts = lists.map(list => list.map(use => use.text).join(" "))
  expect lines_used("?", short, texts)
    == lists.map(list => list.first_where(use => use.is_restricted).map(use => Int(use) + 1))
}

const apostrophes: List<Text> = ["'", "‘", "’", "ʼ"]

fn each_apostrophe() -> Text { apostrophes[each(0..apostrophes.size)] }

fn each_order() -> Str { each("", "'", "‘", "’", "ʼ", "' ʼ", "Ꭰ'") }

// Every way to type the pattern, with an apostrophe for each ~.
fn typings(pattern: Str) -> List<Text> {
  (start, some(rest)) = pattern.cut('~') else return [pattern]
  apostrophes.flat_map(mark => typings(rest).map(end => "{start}{mark}{end}"))
}

test "a restricted word is found whichever apostrophes it, its use and the order have" {
  word = each("ᎠᎹ", "Ꭰ~Ꮉ", "~ᎠᎹ", "ᎠᎹ~", "~Ꭰ~Ꮉ", "Ꭰ~ Ꮉ", "Ꭰ~-Ꮉ")
  order = each_order()
  texts = typings("Ꭱ {word}.") + typings("~{word}~") + typings("{word}~s")
  for entered in typings(word) {
    expect lines_used(order, "lx! {entered}", texts) == texts.map(_ => some(1))
  }
}

test "only the very spelling that's entered without a restriction may be used" {
  word = each("Ꭰ~Ꮉ", "~ᎠᎹ", "ᎠᎹ~", "Ꭰ~Ꮉ~Ꮿ", "Ꭰ~Ꮉ Ꮿ")
  order = each_order()
  restricted = word.replace("~", each_apostrophe())
  used = typings(word)
  for public in used {
    expect lines_used(order, "lx! {restricted}; lx {public}", used.map(text => "Ꭱ {text}."))
      == used.map(text => if text == public { none } else { some(1) })
  }
}

test "an apostrophe at the edge of a word tells an unrestricted one from a restricted one" {
  marked = typings(each("~ᎠᎹ", "ᎠᎹ~"))
  order = each_order()
  for entered in marked {
    expect lines_used(order, "lx! {entered}; lx ᎠᎹ", marked) == marked.map(_ => some(1))
    expect lines_used(order, "lx! {entered}; lx ᎠᎹ", ["ᎠᎹ"]) == [none]
    expect lines_used(order, "lx! ᎠᎹ; lx {entered}", marked)
      == marked.map(text => if text == entered { none } else { some(1) })
    expect lines_used(order, "lx! ᎠᎹ; lx {entered}", ["ᎠᎹ"]) == [1]
  }
}

test "an unrestricted word may be used in quotes, whatever apostrophe it has" {
  (restricted, public) = each(
    ("Ꭰ'Ꮉ", "Ꭰ’Ꮉ"),
    ("Ꭰ'Ꮉ", "ᎠʼᎹ"),
    ("Ꭰ'Ꮉ", "Ꭰ'Ꮉ"),
    ("Ꭰ'Ꮉ", "-Ꭰ’Ꮉ-"),
    ("ᎠᎹ", "-ᎠᎹ-"),
    ("ᎠᎹ", "ᎠᎹʼ"),
  )
  texts: List<Text> = ["‘{public}’", "It’s “{public}”."]
  expect lines_used(each("'", "ʼ", ""), "lx! {restricted}; lx {public}", texts) == [none, none]
}

test "an apostrophe that's punctuation may stand for a gap in a restricted spelling" {
  texts = typings("Ꭰ~Ꮉ") + typings("~Ꭰ~ Ꮉ")
  expect lines_used("", "lx! {each("Ꭰ Ꮉ", "Ꭰ-Ꮉ", "Ꭰ'Ꮉ")}", texts) == texts.map(_ => some(1))
  expect lines_used(each("'", "ʼ"), "lx! {each("Ꭰ Ꮉ", "Ꭰ’Ꮉ")}", ["Ꭰ Ꮉ", "Ꭰ’Ꮉ", "‘Ꭰ’ Ꮉ"])
    == [1, 1, 1]
}

test "an apostrophe that's a letter can't be left out of a restricted word, or put into one" {
  letter = each_apostrophe()
  short = "lx! Ꭰ{letter}Ꮉ; lx! {letter}Ꮿ; lx! ᏅᏓ"
  texts = typings("Ꭱ~ ᎠᎹ, Ꭰ Ꮉ, Ꮿ, Ꮕ~Ꮣ")
  expect lines_used(letter, short, texts).all(line => line is none)
  expect lines_used(letter, "lx! Ꭰ Ꮉ", ["Ꭰ{letter}Ꮉ"]) == [none]
}

test "a restricted apostrophe by itself doesn't hold back the words that have one" {
  short = "lx Ꭱ; fm! {each_apostrophe()}"
  expect lines_used(each_order(), short, typings("~Ꭰ~Ꮉ~")).all(line => line is none)
}

test "with an invisible character, a restricted apostrophe only holds back that very letter" {
  order = each("", "'")
  expect lines_used(order, "lx Ꭱ; fm! '\u{200e}", typings("Ꭰ~Ꮉ"))
    == [if order == "'" { some(2) } else { none }, none, none, none]
}

test "an unrestricted word may be part of a compound, but only with its own apostrophes" {
  word = each("Ꭰ'Ꮉ", "-Ꭰ'Ꮉ")
  texts: List<Text> = ["Ꭱ-Ꭰ'Ꮉ", "Ꭰ'Ꮉ’s", "Ꭱ-Ꭰ’Ꮉ", "ᎠʼᎹ’s"]
  expect lines_used(each_order(), "lx! {word}; lx {word}", texts) == [none, none, 1, 1]
}

test "a compound is held back if its apostrophe may be the gap in a restricted spelling" {
  expect lines_used("", "lx! Ꭰ'Ꮉ; lx Ꭰ’Ꮉ", ["Ꭰ’Ꮉ", "Ꭱ-Ꭰ’Ꮉ"]) == [none, 1]
}

table Tone | text: Str {
  toneless | ""
  high     | "˥"
  low      | "˩"
  falling  | "˥˩"
  backtick | "`"
}

// A word with tone marks before, between and after its two letters.
data Toned { tones: [Tone; 3] }

fn Toned.text(self) -> Text { "{@tones[0].text}Ꭰ{@tones[1].text}Ꮉ{@tones[2].text}" }

fn each_tone_order() -> Str { each("", "˥ ˩", "Ꭰ˥ ` '") }

test "with other tone marks it's another word, unless they're only added beside a restricted one" (
  restricted: Toned,
  used: Toned,
) {
  order = each_tone_order()
  is_held_back = used.text().contains(restricted.text())
  texts: List<Text> = [restricted.text(), "Ꭱ {used.text()}."]
  expect lines_used(order, "lx! {restricted.text()}", texts)
    == [1, if is_held_back { some(1) } else { none }]

  // Entering it without a restriction lets that very spelling through, and no other.
  expect lines_used(order, "lx! {restricted.text()}; lx {used.text()}", texts)
    == [if used == restricted { none } else { some(1) }, none]
}

test "a restricted phrase is found with tone marks beside its words or for its gaps" (
  words: [Toned; 3],
  added: [(Tone, Bool, Tone); 2],
  around: (Tone, Tone),
) {
  gap = each(" ", "-", "\u{200b}")
  restricted = words.map(word => word.text()).join(gap)
  var used = "{around.0.text}{words[0].text()}"
  for at, (first, has_gap, second) in added {
    between = "{first.text}{if has_gap { gap } else { "" }}{second.text}"
    used.add("{if between.is_empty() { gap } else { between }}{words[at + 1].text()}")
  }

  used.add(around.1.text)
  order = each_tone_order()
  expect lines_used(order, "lx! {restricted}", ["Ꭱ {used}."]) == [1]
  if used != restricted {
    expect lines_used(order, "lx! {restricted}; lx {used}", ["Ꭱ {used}.", restricted]) == [none, 1]
  }
}

test "a tone mark tells two words apart, whatever comes between it and their letters" {
  between = each("'", "’", "ʼ", ":", "-", " ", "\u{200b}", "\u{ad}")
  (high, low) = ("ᎠᎹ{between}˥", "ᎠᎹ{between}˩")
  expect lines_used(each_tone_order(), "lx! {high}; lx {low}; lx ᎠᎹ", [high, low, "ᎠᎹ"])
    == [1, none, none]
}

test "a restricted word is found with a tone mark beside it and another apostrophe" {
  texts = typings("`Ꭰ~Ꮉ˥` Ꮿ") + typings("Ꭰ~Ꮉ˥´Ꮿ") + typings("Ꭰ~Ꮉ˥\u{200b} Ꮿ˩")
  expect lines_used(each_order(), "lx! Ꭰ{each_apostrophe()}Ꮉ˥ Ꮿ", texts) == texts.map(_ => some(1))
}
