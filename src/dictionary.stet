// The writers' word list and settings, once both have been checked. Handouts are only made from a
// Dictionary, so that no caller can skip the review or the screening, or mix up what they found.
import ./alphabet { Alphabet }
import ./editions { Edition }
import ./entries { Entry }
import ./problems { Problem }
import ./review
import ./screening { Screened }
import ./secrets { Secrets }
import ./setup { Setup }

pub type Dictionary {
  pub readonly entries: List<Entry>,
  pub readonly alphabet: Alphabet,
  pub readonly left_out: Set<Int>,       // The lines that the review kept back.
  pub readonly labels: Map<Text, Text>,  // The full glossary's, by their tags' names.
  pub readonly editions: List<Edition>,
  pub readonly settings_flags: List<Problem>,
  pub readonly word_list_flags: List<Problem>,
}

pub fn Dictionary.new(declared: Setup, take entries: List<Entry>) -> Dictionary {
  // The settings are screened for the same restricted words as the word list.
  claim before screening.screen(_, screened_for) { review.review(_, screened_for, _) returned _ }

  // What the review and the screening found is kept just as it was.
  spec own_secrets = Secrets(old entries, declared.alphabet)
  spec reviewed = review.review(old entries, own_secrets, declared.alphabet)
  claim identical(result.entries, old entries) and identical(result.alphabet, declared.alphabet)
  claim identical(result.left_out, reviewed.left_out) and result.word_list_flags == reviewed.flags
  claim identical(
    Screened { labels: result.labels, editions: result.editions, flags: result.settings_flags },
    screening.screen(declared, own_secrets),
  )

  secrets = Secrets(entries, declared.alphabet)
  found = review.review(entries, secrets, declared.alphabet)
  Screened { labels, editions, flags } = screening.screen(declared, secrets)
  Dictionary {
    entries,
    alphabet: declared.alphabet,
    left_out: found.left_out,
    labels,
    editions,
    settings_flags: flags,
    word_list_flags: found.flags,
  }
}
