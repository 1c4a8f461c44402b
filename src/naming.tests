// A name is written here as a shape, with a letter for each kind of character.
table Kind   | letter: Str | text: Str {
  latin      | "a"         | "a"
  space      | " "         | " "
  persian    | "p"         | "\u{6af}"
  swords     | "S"         | "\u{2694}"
  fire       | "S"         | "\u{1f525}"
  blank      | "b"         | "\u{2800}"
  selector   | "v"         | "\u{fe0f}"
  joiner     | "j"         | "\u{200d}"
  non_joiner | "n"         | "\u{200c}"
  zero_width | "z"         | "\u{200b}"
}

// Rubs out each mark that's allowed where it stands. Only visible characters may be left.
fn is_allowed(shape: Str) -> Bool {
  var left = shape.replace("Sv", "S")
  for _ in 0..shape.size {
    left = left.replace("SjS", "SS").replace("pjp", "pp").replace("pnp", "pp")
  }

  not left.is_empty() and left.trim() == left and left.bytes.all(letter => "a pS".has(letter))
}

fn check_names_from(name: Str, shape: Str, more: Int) {
  expect (shape, Name.of(name) is not none) == (shape, is_allowed(shape))
  if more == 0 { return }
  for kind in Kind.all {
    check_names_from(name + kind.text, shape + kind.letter, more - 1)
  }
}

test "each name of up to six characters is accepted just if its marks are where they may be" {
  set_time_limit(120s)
  check_names_from("", "", 6)
}

test "every symbol can take an emoji's marks, and no other character can" {
  set_time_limit(120s)
  for code in 0..=0x10ffff {
    char = Char.of(u32(code)) else continue
    is_symbol = (0x2300 <= code <= 0x2bff or 0x1f000 <= code <= 0x1faff) and code != 0x2800
    for name in ["{char}\u{fe0f}", "{char}\u{200d}\u{2694}", "\u{2694}\u{200d}{char}"] {
      expect (code, Name.of(name) is not none) == (code, is_symbol)
    }
  }
}
