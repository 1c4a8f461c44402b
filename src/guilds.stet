// The game registers its guilds here.
import error
import json { Json }
import sql { Row }
import unicode
import server/db { Tx }
import server/http { Created, Staff }
import server/row_ids { Id }
import server/verbs { Verbs }
import ./access { Guilds }

pub fn add_routes(edit router: http.Router<Text>) { router.change("POST /guilds", register) }

// Names go into the sentences of a chronicle, so one can't have a line break or turn text around.
fn is_plain_name(name: Str) -> Bool {
  1 <= name.char_count() <= 60
    and unicode.trim(name) == name
    and not name.char_list().any(char => char.is_unsafe_to_print())
}

type Name = Text
  where is_plain_name(it), "must be 1 to 60 printable characters, with no space at either end"

type MemberCount = Int where it >= 1

data Guild is Json, Row { id: Id<Guilds>, name: Text, members: Int }
data NewGuild is Json { name: Name, members: MemberCount }

fn register(game: Staff<Text>, edit tx: Tx, new: NewGuild) -> Created<Guild> {
  Created(
    tx.execute_one<Guild>("""
      insert into {access.guilds_for_game(game)} (name, name_key, members)
      values ({new.name}, {unicode.name_key(new.name)}, {new.members})
      on conflict (name_key) do nothing returning id, name, members
      """)
      else fail error.conflict("Another guild has that name.", code: "name_taken")
  )
}
