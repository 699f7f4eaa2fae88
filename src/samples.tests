// Helpers that the tests share.
import ./dictionary { Dictionary }
import ./entries { Entry }
import ./review { Review }
import ./secrets { Secrets }
import ./setup { Setup }
import ./word_list

pub const settings: [u8] = embed "../sample/settings.txt"

pub fn sample_setup() -> Setup {
  setup.read(settings) catch _ { panic("the sample is valid") }
}

// Turns "lx ᎠᎹ; ge water" into a word list with a line for each part.
pub fn typed(short: Str) -> Text { short.split_text("; ").map(line => "\\{line}\n").join("") }

pub fn entries_of(short: Str) -> List<Entry> { word_list.read(typed(short), sample_setup()) }

// Reads and checks both files, as the command does.
pub fn dictionary_of(settings_file: [u8], words: Str) -> Dictionary {
  declared = setup.read(settings_file)
  Dictionary(declared, word_list.read(words, declared))
}

pub fn reviewed(entries: [Entry], declared: Setup) -> Review {
  review.review(entries, Secrets(entries, declared.alphabet), declared.alphabet)
}
