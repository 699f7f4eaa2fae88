// Helpers that the tests share.
import ./entries { Entry }
import ./setup { Setup }
import ./word_list

pub const settings: [u8] = embed "../sample/settings.txt"

pub fn sample_setup() -> Setup {
  setup.read(settings) catch _ { panic("the sample is valid") }
}

// Turns "lx ᎠᎹ; ge water" into a word list with a line for each part.
pub fn typed(short: Str) -> Text { short.split_text("; ").map(line => "\\{line}\n").join("") }

pub fn entries_of(short: Str) -> List<Entry> { word_list.read(typed(short), sample_setup()) }
