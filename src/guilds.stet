// The game registers its guilds, keeps their sizes up to date and hands out their leaders' tokens.
// Anyone can look them up.
import error
import json { Json }
import sql { Row }
import server/auth
import server/db { Page, Tx }
import server/http { Anyone, Created, Staff }
import server/owned
import server/verbs { Verbs }
import ./access { Caller, Guild, ReadingLeader, SavedName }
import ./naming { Name }
import ./waiting

pub fn add_routes(edit router: http.Router<Caller>) {
  router.read("GET /guilds", list)
  router.read("GET /guilds/:id", show)
  router.change("POST /guilds", register)
  router.read("GET /my-guild", show_own)
  waiting.change(edit router, "PATCH /guilds/:id", :guild_updates, resize)

  // A token is never stored, so a retry can't be sent the same one. It gets a new one.
  waiting.change(edit router, "POST /guilds/:id/token", :new_tokens, replace_token, key: :ignored)
}

fn list(_: Anyone, paging: owned.Wanted<200>) -> Page<Guild> {
  db.page<Guild>(access.guilds(), "id", paging.page())
}

fn show(_: Anyone, id: Int) -> Guild { error.found(db.find<Guild>(access.guilds(), id)) }

fn show_own(leader: ReadingLeader) -> Guild {
  error.found(db.find<Guild>(access.guilds(), leader.guild_id))
}

pub fn names(edit tx: Tx, ids: [Int]) -> Map<Int, Text> {
  found = tx.all<Guild>("select * from {access.guilds()} guild where id = any({ids})")
  Map.of(found, guild => (guild.id.value, copy guild.name))
}

// A feud is with another guild, which has to exist.
pub fn check_defender(edit tx: Tx, attacker_id: Int, defender_id: Int) {
  if defender_id == attacker_id {
    fail error.bad_request("A guild can't feud with itself.", code: "same_guild")
  }

  _ = error.found(tx.find<Guild>(access.guilds(), defender_id))
}

type MemberCount = Int where it >= 1

data NewGuild is Json { name: Name, members: MemberCount }

fn register(game: Staff<Caller>, edit tx: Tx, new: NewGuild) -> Created<Guild> {
  key = naming.key(new.name)
  if tx.one<Int>("select 1 from {access.reserved_names()} where name_key = {key}") is not none {
    fail name_taken()
  }

  Created(
    tx.execute_one<Guild>("""
      insert into {access.guilds_for_game(game)} (name, name_key, members)
      values ({new.name}, {key}, {new.members})
      on conflict (name_key) do nothing returning id, name, members
      """)
      else fail name_taken()
  )
}

fn name_taken() -> error.Error {
  error.conflict("Another guild has that name.", code: "name_taken")
}

data ReservedName is Row { name_key: Text }

// A guild keeps the key that it was saved with, and an earlier build's may not be the one that its
// name has today. So this reserves today's, which SQL couldn't work out. Call it before serving.
pub fn reserve_old_names() {
  var reserved = List<ReservedName>()
  db.each_batch<SavedName>("select * from {access.saved_names()} guild", batch => {
    for saved in batch {
      name_key = naming.key(saved.name)
      if name_key != saved.name_key { reserved.push(ReservedName { name_key }) }
    }
  })

  _ = db.transaction(tx => tx.insert_all(access.reserved_names(), reserved, "do nothing"))
}

data NewSize is Json { members: MemberCount }

fn resize(game: Staff<Caller>, edit tx: Tx, id: Int, new: NewSize) -> Guild {
  error.found(tx.execute_one<Guild>("""
    update {access.guilds_for_game(game)} set members = {new.members} where id = {id}
    returning id, name, members
    """))
}

// The guild's last token stops working, as it should when the guild has a new leader.
fn replace_token(game: Staff<Caller>, edit tx: Tx, id: Int) -> http.Response {
  token = auth.new_token()
  tx.must_change(
    "update {access.guilds_for_game(game)} set token_hash = {token.hash} where id = {id}"
  )
  http.json_with_token(201, "token", token)
}
