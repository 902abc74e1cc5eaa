import json
import ./api { Explanation, Label }
import ./facts { Facts, Words }
import ./samples { bare_ann, invisible_characters, words }

data Labeled is json.Json { text: Label }
data Explained is json.Json { text: Explanation }

// Whether it's accepted as a label, as an explanation, and as an applicant's name.
fn is_accepted(text: Str) -> (Bool, Bool, Bool) {
  body = json.object().put("text", text).finish()
  (
    json.try_decode<Labeled>(body) is not none,
    json.try_decode<Explained>(body) is not none,
    Words.read(text) is some(name) and not Facts { ..bare_ann(), name }.is_invisible(:name),
  )
}

// The last three are among README.md's limits.
test is_accepted {
  "Al"       => (true, true, true)
  ""         => (false, false, false)
  " \u{a0}"  => (false, false, false)
  "\u{200b}" => (true, false, false)
  "\u{1}"    => (true, true, false)
  "\u{2800}" => (true, true, true)
}

test "a fact and a plain text are invisible alike" {
  for character in invisible_characters() {
    for text in ["{character} {character}", "{character}a"] {
      expect Facts { ..bare_ann(), name: words(text) }.is_invisible(:name) == is_invisible(text)
    }
  }
}
