// When a text counts as blank. Each kind of text is refused at a different point:
// - An `api.Label`, such as a center's name, is only refused if it `is_all_spaces`.
// - An `api.Explanation`, which is a reason or a resolution, is refused if it `is_invisible`.
// - `facts.Words`, such as an applicant's name, take two steps. `Words.read` also reads stored
//   facts, and an early build saved invisible ones, so it only refuses a blank that
//   `is_all_spaces`. The routes then refuse new facts by `Facts.is_invisible`, which is
//   `is_invisible` for words that already have a key.
//
// Neither test knows every text that looks blank, as README.md's limits say.
import unicode

pub fn is_all_spaces(text: Str) -> Bool { unicode.trim(text).is_empty() }

// It has only spaces, and characters that Unicode says to leave unseen, such as a zero-width space.
pub fn is_invisible(text: Str) -> Bool {
  text.chars.all(c => c.is_space() or unicode.is_default_ignorable(c))
}
