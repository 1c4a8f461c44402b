// Which names a guild may have, and when two of them are the same.
import unicode
import server/account

// Names go into the sentences of a chronicle, so one can't have a line break or turn text around.
pub type Name = Text
  where 1 <= it.char_count() <= 60 and account.is_visible_name(it),
    "must be 1 to 60 visible characters, with no space at either end"

// Two names are the same if their keys are. Every invisible character is left out, and not just
// those that a Name can have, since earlier builds saved others. They go first, because one that
// stands between a letter and its accent keeps the two from being combined.
pub fn key(name: Str) -> Text {
  var seen = ""
  for char in name.chars {
    if char.is_space() or account.is_visible_name("{char}") { seen.push_char(char) }
  }

  unicode.name_key(seen)
}
