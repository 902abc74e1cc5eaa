import json
import ./samples { ann, ann_with_other, bare_ann, invisible_characters, words }

test "each fact is read from the field of its name, and from no other" {
  fact = each(Fact.all)
  changed = ann_with_other([fact.name])
  expect Fact.all.filter(other => ann().conflicts(changed, other)) == [fact]
  expect Fact.all.filter(other => not ann().agrees(changed, other)) == [fact]
}

test "a blank neither agrees nor conflicts" {
  other = each(ann(), bare_ann())
  expect not bare_ann().agrees(other, :passport) and not bare_ann().conflicts(other, :passport)
  expect not other.agrees(bare_ann(), :passport) and not other.conflicts(bare_ann(), :passport)
}

test "the same number from another issuer is another document" {
  other = Facts { ..ann(), passport: Document { issuer: words("BR"), number: "P1" } }
  expect ann().conflicts(other, :passport)
}

test "case and spacing don't change a name, but an accent does" {
  expect words(" JOSÉ  Lee").key == words("Jose\u{301} Lee").key
  expect words("José Lee").key != words("Jose Lee").key
  expect "{words("JOSÉ  Lee")}" == "JOSÉ  Lee"
}

test "no invisible character changes a key, wherever it's put" {
  for character in invisible_characters() {
    for pattern in ["_José Lee", "Jo_sé Lee", "Jose_\u{301} Lee", "José _ Lee", "José Lee _"] {
      expect words(pattern.replace("_", "{character}")).key == words("José Lee").key
    }
  }
}

const apostrophes: [Char] = ['\u{27}', '\u{2bc}', '\u{2018}', '\u{2019}']

// Has the mark twice in her name, her address and each issuer.
fn ann_with_mark(mark: Char) -> Facts {
  var text = json.encode(ann())
  for word in ["Lee", "Nova", "PT"] { text = text.replace(word, "d{mark}{word}{mark}") }
  json.decode<Facts>(text)
}

test "any apostrophe stands for any other in every fact, and is shown as it was typed" {
  (one, other) = (each(apostrophes), each(apostrophes))
  expect Fact.all.all(fact => ann_with_mark(one).agrees(ann_with_mark(other), fact))
  expect "{ann_with_mark(one).name}" == "Ann d{one}Lee{one}"

  // Unicode gives this letter the same lower case as an apostrophe and an n.
  expect words("\u{149}").key == words("{one}n").key
}

test "no other character stands for an apostrophe" {
  (straight, characters) =
    (words("O'Neil").key, List.filled_by(0x110000, code => Char.of(u32(code))))
  alike = characters.filter_map(c => c).filter(c => Words.read("O{c}Neil")?.key == straight)
  expect alike == apostrophes
}

test "other punctuation, where words break and a dotless i all count" {
  for (one, other) in [
    ("Lee-Dias", "Lee Dias"),
    ("Lee-Dias", "Lee\u{2010}Dias"),
    ("\"Al\"", "\u{201c}Al\u{201d}"),
    ("De Souza", "DeSouza"),
    ("Işık", "IŞIK"),
  ] {
    expect words(one).key != words(other).key
  }
}

test "blank, unprintable and misspelled values are refused" {
  for text in ["", " \u{a0}", "a\nb", "a\u{0}"] { expect Words.read(text) is none }
  expect Words.read("é".repeat(200)) is not none and Words.read("é".repeat(201)) is none
  expect is_number("AA11BB") and not is_number("aa-11-bb") and not is_number("")
  expect is_phone("+351910000001") and not is_phone("910000001") and not is_phone("+351 910000")
  expect is_code("north-end") and not is_code("Lisbon")
}
