import ./samples { typed }
import ./setup
import ./word_list

// Returns the line of the restricted spelling that each text uses. The order has the sample's
// letters, and then those of `order`.
fn lines_used(order: Str, short: Str, texts: [Text]) -> List<Int?> {
  declared = setup.read(concat([samples.settings, typed("order {order}")]))
  secrets = Secrets(word_list.read(typed(short), declared), declared.alphabet)
  texts.map(text => secrets.used_in(text, declared.alphabet))
}

test "two restricted spellings with the same letters are both found" {
  texts: List<Text> = ["ᎩᏟ ᎠᎹᏯ.", "ᎩᏟ ᎠᎹ Ꮿ."]
  expect lines_used("", "lx! ᎠᎹᏯ; ge first; lx! ᎠᎹ Ꮿ; ge second", texts) == [1, 3]
}

// Whether a word ends after each of the first three letters.
data Division { ends: [Bool; 3] }

fn Division.spell(self, gap: Str) -> Text {
  between = @ends.map(is_end => if is_end { gap } else { "" })
  "Ꭰ{between[0]}Ꮉ{between[1]}Ꮿ{between[2]}Ꮣ"
}

test "however many restricted spellings have the same letters, each is found, and no other" (
  restricted: List<Division>,
) {
  used = Division { ends: [each(false, true), each(false, true), each(false, true)] }
  forms = restricted.map(division => "; fm! {division.spell(" ")}").join("")
  line = restricted.find(used).map(at => at + 2)
  expect lines_used("", "lx Ꭱ{forms}", ["Ꭱ {used.spell(" ")}.", used.spell("-")]) == [line, line]
}

test "a restricted word is found after an unrestricted stem with its letters" {
  expect lines_used("", "lx! ᏅᏓ; ge a; lx -ᏅᏓ-; ge b", ["Compare -ᏅᏓ- with ᏅᏓ."]) == [1]
}

// Each is entered on the line that its position gives. All but the first hold a restricted word.
table Use | text: Str | is_restricted: Bool {
  plain   | "Ꭰ"       | false
  word    | "ᏅᏓ"      | true
  stem    | "-ᏅᏓ-"    | false
  longer  | "ᏅᏓ?"     | false
  phrase  | "ᏅᏓ? Ꭱ"   | true
  pair    | "Ꭲ Ꭳ"     | true
  joined  | "Ꭲ-Ꭳ"     | false
}

test "whatever unrestricted words a text has, its first restricted one is found" {
  short = Use.all.map(use => "lx{if use.is_restricted { "!" } else { "" }} {use.text}").join("; ")
  first = each(Use.all)
  lists = Use.all.flat_map(second => Use.all.map(third => [first, second, third]))
  texts = lists.map(list => list.map(use => use.text).join(" "))
  expect lines_used("?", short, texts)
    == lists.map(list => list.first_where(use => use.is_restricted).map(use => Int(use) + 1))
}
