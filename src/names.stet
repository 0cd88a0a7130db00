// The rules for a size's name.
import unicode

// What a size is printed under. Only this module can make one.
pub type Name { pub readonly text: Text }
  // It's never blank, nor just spaces, blank braille cells and invisible characters such as a soft
  // hyphen.
  claim @text.chars.any(
    c => not (c.is_space() or c == '\u{2800}' or unicode.is_default_ignorable(c))
  )
  // It has no control character, which could add a line to the pattern or clear the screen.
  claim not @text.chars.any(c => c.is_unsafe_to_print())

pub data BadName { problem: Text }

pub fn read(cell: Str, is_for_publishing: Bool) -> Name {
  if cell.chars.all(c => looks_like_space(c) or unicode.is_default_ignorable(c)) {
    fail BadName { problem: "is blank" }
  }

  if cell.char_list().first_where(c => c.is_unsafe_to_print()) is some(unprintable) {
    code = Int(unprintable).hex(4).upper_ascii()
    fail BadName { problem: "has a character that can't be printed (U+{code})" }
  }

  if is_for_publishing and cell.chars.any(separates_figures) {
    fail BadName { problem: "a published name can't have a comma or a round bracket" }
  }

  Name { text: cell }
}

// The names that a chart has listed so far.
pub type Listed { seen: Set<Text> }

pub fn Listed.new() -> Listed { Listed { seen: Set() } }

// Fails if the name looks the same as one that's already listed.
pub fn Listed.add(edit self, name: Name) {
  if not @seen.add(as_seen(name.text)) { fail BadName { problem: "{name.text} is listed twice" } }
}

// Returns the same text for names that a reader couldn't tell apart on the page.
fn as_seen(name: Str) -> Text {
  var visible = ""
  for c in name.chars {
    if unicode.is_default_ignorable(c) { continue }
    visible.push_char(if looks_like_space(c) { ' ' } else { c })
  }

  unicode.words(unicode.nfc(visible)).join(" ")
}

// Unicode doesn't call the blank braille cell a space, but it prints as one.
fn looks_like_space(c: Char) -> Bool { c.is_space() or c == '\u{2800}' }

// A knitter finds her place in "S (M, L)" by these, and reads their other forms the same way.
fn separates_figures(c: Char) -> Bool {
  c is ',' | '\u{60c}' | '\u{3001}' | '\u{fe50}' | '\u{fe51}' | '\u{ff0c}' | '\u{ff64}'
    or c is '(' | ')' | '\u{fe59}' | '\u{fe5a}' | '\u{ff08}' | '\u{ff09}'
}

// Says that the name has no comma or round bracket, so it takes one place in a list of sizes.
pub spec fn is_one_item(name: Name) -> Bool {
  not name.text.chars.any(c => is_comma(Int(c)) or is_round_bracket(Int(c)))
}

// The plain, Arabic, ideographic, small, small ideographic, full-width and half-width commas.
spec fn is_comma(code: Int) -> Bool {
  code is 0x2c | 0x60c | 0x3001 | 0xfe50 | 0xfe51 | 0xff0c | 0xff64
}

// The plain, small and full-width pairs.
spec fn is_round_bracket(code: Int) -> Bool {
  code is 0x28 | 0x29 | 0xfe59 | 0xfe5a | 0xff08 | 0xff09
}
