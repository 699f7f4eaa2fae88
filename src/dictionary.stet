// The writers' word list and settings, once both have been checked. Handouts are only made from a
// Dictionary, so that no caller can skip the review or the screening, or mix up what they found.
import ./alphabet { Alphabet }
import ./editions { Edition }
import ./entries { Entry }
import ./problems { Problem }
import ./review
import ./screening { Screened }
import ./secrets { Secrets }
import ./setup { Setup }

pub type Dictionary {
  pub readonly entries: List<Entry>,
  pub readonly alphabet: Alphabet,
  pub readonly left_out: Set<Int>,       // The lines that the review kept back.
  pub readonly labels: Map<Text, Text>,  // The full glossary's, by their tags' names.
  pub readonly editions: List<Edition>,
  pub readonly settings_flags: List<Problem>,
  pub readonly word_list_flags: List<Problem>,
}

pub fn Dictionary.new(declared: Setup, take entries: List<Entry>) -> Dictionary {
  // The settings are screened for the same restricted words as the word list.
  claim before screening.screen(_, screened_for) { review.review(_, screened_for, _) returned _ }

  secrets = Secrets(entries, declared.alphabet)
  found = review.review(entries, secrets, declared.alphabet)
  Screened { labels, editions, flags } = screening.screen(declared, secrets)
  Dictionary {
    entries,
    alphabet: declared.alphabet,
    left_out: found.left_out,
    labels,
    editions,
    settings_flags: flags,
    word_list_flags: found.flags,
  }
}
