// What someone calls their crystal.
import unicode

pub const most_characters = 40

// The text is empty for a crystal that has no name.
pub type Name { pub readonly text: Text }
  claim @text.is_empty() or unicode.grapheme_count(@text) <= 40

pub const blank = Name { text: "" }

// Characters are counted as a reader sees them, so a flag or a letter with its accents is one.
pub fn length(typed: Str) -> Int { unicode.grapheme_count(unicode.trim(typed)) }

// Returns none if the name is too long.
pub fn Name.read(typed: Str) -> Name? {
  claim (result is none) == (unicode.grapheme_count(unicode.trim(typed)) > 40)
  claim if result is some(name) { name.text == unicode.trim(typed) }

  if length(typed) > most_characters { return none }
  Name { text: unicode.trim(typed) }
}

// A link can put a line break in a name, but a title is one line.
pub fn Name.title(self) -> Text? {
  if @text.is_empty() { return none }
  @text.replace("\n", " ").replace("\r", " ").replace("\t", " ")
}

test "a name has up to 40 characters of any kind, and no spaces at its ends" {
  letter = each("W", "é", "e\u{301}", "水", "💎", "🇺🇾", "👩‍🔬")
  expect Name.read(" \u{a0}{letter.repeat(40)}\u{3000} ")?.text == letter.repeat(40)
  expect Name.read(letter.repeat(41)) is none
}

expect Name.read("  ") == blank and blank.title() is none
expect Name.read("a  b\nc")?.title() == "a  b c"
