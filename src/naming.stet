// Which names a guild may have, and when two of them are the same.
import unicode
import server/account

// Names go into the sentences of a chronicle, so one can't have a line break or turn text around.
pub type Name = Text
  where 1 <= it.char_count() <= 60 and account.is_visible_name(without_emoji_marks(it)),
    "must be 1 to 60 visible characters, with no space at either end"

const selector: Char = '\u{fe0f}'
const joiner: Char = '\u{200d}'

fn is_symbol(char: Char?) -> Bool {
  char is some('\u{2300}'..='\u{2bff}' | '\u{1f000}'..='\u{1faff}')
}

// Leaves out a selector that follows a symbol, and a joiner between two symbols. Any other stays.
fn without_emoji_marks(name: Str) -> Text {
  chars = name.char_list()
  var rest = ""
  for at, char in chars {
    before = chars.get(at - 1)
    is_mark = if char == joiner {
      is_symbol(if before == selector { chars.get(at - 2) } else { before })
        and is_symbol(chars.get(at + 1))
    } else {
      char == selector and is_symbol(before)
    }

    if not is_mark { rest.push_char(char) }
  }

  rest
}

// Two names are the same if their keys are. Every invisible character is left out, and not just
// those that a Name can have, since earlier builds saved others. They go first, because one that
// stands between a letter and its accent keeps the two from being combined.
pub fn key(name: Str) -> Text {
  var seen = ""
  for char in name.chars {
    if char.is_space() or account.is_visible_name("{char}") { seen.push_char(char) }
  }

  unicode.name_key(seen)
}
