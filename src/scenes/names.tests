// Which names a guild may have, and which are taken. naming.tests tries every short name.
import random
import sql
import tasks
import unicode
import server/scenarios { anonymous }
import ./helpers/players { found, new_leader, register }
import ./helpers/replies { chronicle_of }
import ./helpers/stage { with_rows_before, with_server }

with scenarios

fn is_taken(name: Str) -> Bool {
  reply = register(name)
  reply.status() == 409 and reply.text_at("code") == "name_taken"
}

test "a guild needs a plain name and at least one member" {
  with_server(() => {
    for name in ["", " Ravens", "Ravens\nWolves"] { expect register(name).status() == 400 }
    expect register("é".repeat(61)).status() == 400
    expect register("é".repeat(60)).status() == 201
    expect register("Ravens", 0).status() == 400
  })
}

test "a guild can't take another's name, or a blank one, by using invisible characters" {
  with_server(() => {
    for name in ["Red Hand", "龍の団", "⚔ Ravens", "می\u{200c}خانه"] {
      expect register(name).status() == 201
    }

    for hidden in "\u{200b}\u{200d}\u{ad}\u{2060}\u{feff}\u{fe0f}\u{3164}\u{2800}\u{e0041}".chars {
      for name in ["{hidden}", "Red Hand{hidden}", "R{hidden}ed Hand"] {
        expect register(name).status() == 400
      }
    }

    expect register("Red\u{a0}Hand").status() == 400
  })
}

// ## Joiners and emoji

const persian: Str = "\u{6af}\u{631}\u{6af}\u{627}\u{646}"
const persian_with_non_joiner: Str = "\u{6af}\u{631}\u{200c}\u{6af}\u{627}\u{646}"
const persian_with_joiner: Str = "\u{6af}\u{200d}\u{631}\u{6af}\u{627}\u{646}"

test "a joiner doesn't make a name a different one" {
  with_server(() => {
    expect register(persian).status() == 201
    expect is_taken(persian_with_non_joiner) and is_taken(persian_with_joiner)
    expect register("शेर सेना").status() == 201
    expect is_taken("शे\u{200c}र सेना") and is_taken("शे\u{200d}र सेना")
  })
}

test "a name with a joiner is saved as it was sent, and takes the plain one too" {
  with_server(() => {
    expect register(persian_with_non_joiner).text_at("name") == persian_with_non_joiner
    expect is_taken(persian)
  })
}

test "of names that differ only by joiners and are sent at once, one is registered" {
  with_server(() => {
    names = [persian, persian_with_non_joiner, persian_with_joiner]
    refused = simulate(only: [], () => tasks.map_index(3, i => is_taken(names[i])))
    expect refused.count(was_refused => was_refused) == 2
    expect anonymous().get("/guilds").int_at("items.size") == 1
  })
}

test "a name may have an emoji from a phone's keyboard, and is shown as it was sent" {
  with_server(() => {
    name = "\u{2694}\u{fe0f} Iron Fist"
    expect register(name).status() == 201
    expect anonymous().get("/guilds/1").text_at("name") == name

    feud = new_leader(1).declare(found("Wolves"))
    expect chronicle_of(feud).text_at("items.0.text").starts_with("{name} ")
    expect is_taken("\u{2694} IRON FIST")
  })
}

test "a name may have symbols that are joined into one emoji" {
  with_server(() => {
    expect register("\u{1f3f4}\u{200d}\u{2620}\u{fe0f} Corsairs").status() == 201
    expect register("\u{2764}\u{fe0f}\u{200d}\u{1f525} Hearts").status() == 201
    expect is_taken("\u{1f3f4}\u{2620} Corsairs")
  })
}

test "an emoji's marks are refused anywhere else" {
  with_server(() => {
    names = [
      "\u{fe0f}",
      "Iron\u{fe0f} Fist",
      "\u{2694}\u{fe0f}\u{fe0f}",
      "\u{2694}\u{200d}",
      "\u{2694}\u{200d}Fist",
      "\u{2694}\u{200d}\u{200d}\u{2620}",
      "\u{2800}\u{fe0f}",
      "\u{2694}\u{200b}",
      "1\u{fe0f}\u{20e3}",
    ]

    for name in names { expect register(name).status() == 400 }
  })
}

test "an emoji's marks count toward a name's 60 characters" {
  with_server(() => {
    swords = "\u{2694}\u{fe0f}".repeat(30)
    expect register(swords).status() == 201
    expect register("{swords}x").status() == 400
  })
}

// ## Names that an earlier build saved

// Starts the server on guilds that were saved as earlier builds saved them.
fn with_old_guilds(names: [Str], scene: fn()) {
  with_rows_before(:create_reserved_name, names.map(name => old_guild(name)), scene)
}

fn old_guild(name: Str) -> Sql {
  "insert into guild (name, name_key, members) values ({name}, {unicode.name_key(name)}, 1)"
}

test "names that an earlier build saved stay as they are, and can't be copied" {
  names = [persian, persian_with_non_joiner, "\u{1f6e1}\u{fe0f} Wardens"]
  with_old_guilds(names, () => {
    for at, name in names {
      expect anonymous().get("/guilds/{at + 1}").text_at("name") == name
    }

    expect is_taken(persian_with_joiner)
    expect is_taken("\u{1f6e1} Wardens")
  })
}

// Some of these combine into one letter, or change places, unless something stands between them.
const seen_parts: List<Text> = [
  "a",
  "A",
  "\u{301}",
  "\u{345}",
  "\u{627}",
  "\u{653}",
  "\u{622}",
  "\u{9c7}",
  "\u{9be}",
  "\u{9cb}",
  "\u{2694}",
  "\u{1f525}",
]

const marks: Str = "\u{200c}\u{200d}\u{fe0f}"

// Only the earliest builds let these in.
const other_unseen: Str = "\u{200b}\u{ad}\u{34f}\u{2060}\u{feff}\u{fe0e}\u{3164}\u{2800}\u{e0041}"

// `sent` is `seen` with invisible characters added.
data DrawnName { seen: Text, sent: Text }

fn draw_name(edit rng: random.Rng, unseen: Str) -> DrawnName {
  var name = DrawnName { seen: "", sent: "" }
  for _ in 0..=rng.below(3) {
    part = seen_parts[rng.below(seen_parts.size)]
    name.seen.add(part)
    name.sent.add(part)
    if rng.below(3) == 0 {
      name.sent.push_char(unseen.char_list()[rng.below(unseen.char_count())])
    }
  }

  name
}

test "a name is taken just when it looks like one that's saved, whichever build saved that" {
  set_time_limit(120s)
  var rng = random.new(each(0..4))
  drawn = List.filled_by(200, _ => draw_name(edit rng, "{marks}{marks}{other_unseen}"))
  old_names = Map.of(drawn, name => (unicode.name_key(name.sent), copy name)).values()
  with_old_guilds(old_names.map(name => name.sent[..]), () => {
    var taken = Set.of(old_names.map(name => unicode.name_key(name.seen)))
    for _ in 0..400 {
      name = draw_name(edit rng, marks)
      status = register(name.sent).status()
      if status == 400 and name.sent != name.seen { continue }
      expect status == if taken.add(unicode.name_key(name.seen)) { 201 } else { 409 }
    }

    for name in old_names { expect is_taken(name.seen) }
  })
}

test "an old name can't be copied by leaving out its invisible characters, wherever they were" {
  old_names = ["Red\u{200b} Hand", "\u{2800} Ravens \u{fe0f}", "\u{627}\u{200c}\u{653}", "\u{200b}"]
  with_old_guilds(old_names, () => {
    for name in ["red hand", "Ravens", "\u{622}"] { expect is_taken(name) }
    for name in ["RedHand", "Red  Hand", "R\u{430}vens"] { expect register(name).status() == 201 }
  })
}
