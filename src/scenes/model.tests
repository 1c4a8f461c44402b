// A plain model of the server, to compare with on drawn histories. It keeps the treaties in a list,
// and plays feuds with the proved `outcome.resolve`. So it tests what the proofs can't see: which
// treaties are loaded, in what order, and what's saved and shown.
import json
import random
import server/scenarios { anonymous, wait }
import server/test_db
import /src/allegiance { Allegiances, OpenFeud }
import /src/chronicle
import /src/outcome
import /src/pledge { Kind, Pledge }
import ./helpers/players { Counts, Party, found, rule_on }
import ./helpers/replies { chronicle_of, feuds_listed, sides_in, state_after, status_and_code }
import ./helpers/stage { with_server }

with scenarios

data ModelTreaty {
  pledge: Pledge,
  status: Text,
  honored_by: List<Int> = [],  // A guild is here once for each feud that it joined for this treaty.
  broken_by: List<Int> = [],
  renounced_by: Int? = none,
}

// A treaty moves to the end of the list when it's signed. Guild n is parties[n - 1].
type Model { parties: List<Party>, treaties: List<ModelTreaty> = [], feuds: List<ModelFeud> = [] }

// Feud n is feuds[n - 1]. Each side begins with its original party.
data ModelFeud {
  attackers: List<Int>,
  defenders: List<Int>,
  is_open: Bool = true,
  offered_by: Int? = none,
  surrendered_by: Int? = none,  // This is forgotten when a day passes.
}

fn ModelTreaty.is_own(self, party: Party) -> Bool {
  party.id == @pledge.proposer_id or party.id == @pledge.recipient_id
}

fn ModelTreaty.is_seen_by(self, party: Party) -> Bool {
  @is_own(party) or not (@pledge.is_secret or @status == "proposed")
}

// Each guild is larger than those with lower ids.
fn Model.propose(edit self, by: Party, to: Party, kind: Kind, is_secret: Bool) {
  reply = by.propose(kind, to, is_secret)
  is_taken = @treaties.any(treaty => {
    is_open = treaty.status == "proposed" or treaty.status == "active"
    is_open and treaty.pledge.kind == kind and treaty.is_own(by) and treaty.is_own(to)
  })

  is_refused = is_taken or (kind == :oath and to.id < by.id)
  expect reply.status() == if is_refused { 409 } else { 201 }
  if is_refused { return }
  id = reply.text_at("id")
  pledge = Pledge { id, kind, proposer_id: by.id, recipient_id: to.id, is_secret }
  @treaties.push(ModelTreaty { pledge, status: "proposed" })
}

type Move = sign | drop | renounce

fn Model.make_move(edit self, by: Party, move: Move, at: Size) {
  treaty = copy @treaties[at]
  (reply, needs) = match move {
    :sign => (by.sign(treaty.pledge.id), "proposed")
    :drop => (by.client.delete("/treaties/{treaty.pledge.id}"), "proposed")
    :renounce => (by.renounce(treaty.pledge.id), "active")
  }

  if not treaty.is_own(by) {
    expect reply.status() == 404
  } else if move == :sign and by.id != treaty.pledge.recipient_id {
    expect reply.status() == 403
  } else if treaty.status != needs {
    expect reply.status() == 409
  } else {
    expect reply.status() == if move == :drop { 204 } else { 200 }
    @treaties.remove(at)
    status = if move == :sign { "active" } else { "renounced" }
    renounced_by: Int? = if move == :renounce { by.id } else { none }
    if move != :drop {
      @treaties.push(ModelTreaty { ..treaty, status, renounced_by })
    }
  }
}

// The sides and the chronicle of a feud among these treaties, and the feuds that are open.
fn Model.play(
  self,
  treaties: [ModelTreaty],
  by: Party,
  against: Party,
) -> (ModelFeud, List<chronicle.Entry>) {
  in_force = treaties.filter(treaty => treaty.status == "active").map(treaty => copy treaty.pledge)
  var open = Allegiances()
  for at, feud in @feuds {
    if feud.is_open {
      open.add(OpenFeud { id: at + 1, attackers: feud.attackers, defenders: feud.defenders })
    }
  }

  played = outcome.resolve(in_force, open, by.id, against.id)
  (attackers, defenders) = (played.guilds_on(:attackers), played.guilds_on(:defenders))
  names = Map.of(played.guilds_involved(), guild => (guild, "Guild {guild}"))
  (ModelFeud { attackers, defenders }, chronicle.write(played, names))
}

fn ModelFeud.sides(self) -> Text { "{json.encode(@attackers)} vs {json.encode(@defenders)}" }

fn ModelFeud.has(self, party: Party) -> Bool { (@attackers + @defenders).has(party.id) }

fn Model.are_in_feud(self, one: Party, other: Party) -> Bool {
  @feuds.any(feud => feud.is_open and feud.has(one) and feud.has(other))
}

fn Model.preview(self, by: Party, against: Party) {
  reply = by.preview(against)
  if @are_in_feud(by, against) {
    expect status_and_code(reply) == "409 already_in_feud"
    return
  }

  (feud, entries) = @play(@treaties.filter(treaty => treaty.is_seen_by(by)), by, against)
  expect sides_in(reply) == feud.sides() and reply.json_at("chronicle") == json.encode(entries)
}

fn Model.why_not_declare(self, by: Party, against: Party) -> Text? {
  if @are_in_feud(by, against) { return "already_in_feud" }
  last = @feuds.last_where(feud => feud.attackers[0] == by.id)
  if last?.is_open == true { return "feud_still_open" }
  if @feuds.any(feud => feud.surrendered_by == by.id) { return "recently_surrendered" }
  none
}

fn Model.declare(edit self, by: Party, against: Party) {
  reply = by.declare(against)
  if @why_not_declare(by, against) is some(code) {
    expect status_and_code(reply) == "409 {code}"
    return
  }

  (feud, entries) = @play(@treaties, by, against)
  expect sides_in(reply) == feud.sides()
  expect chronicle_of(reply).json_at("items") == json.encode(entries)
  @feuds.push(feud)
  expect anonymous().get("/feuds/{@feuds.size}").body == reply.body

  for edit treaty in @treaties {
    for entry in entries {
      is_cited = entry.treaty_id == treaty.pledge.id
      if is_cited and entry.deed == :joined { treaty.honored_by.push(entry.guild_id) }
      if is_cited and entry.deed == :broke {
        treaty.status = "broken"
        treaty.broken_by.push(entry.guild_id)
      }

      if is_cited or entry.kept_treaty_id == treaty.pledge.id { treaty.pledge.is_secret = false }
    }
  }
}

type Approach = offer | withdraw | surrender | ruling

fn Model.settle(edit self, by: Party, approach: Approach, id: Int) {
  edit feud = @feuds[id - 1]
  reply = match approach {
    :offer => by.offer_peace(id)
    :withdraw => by.withdraw_offer(id)
    :surrender => by.surrender(id)
    :ruling => rule_on(id)
  }

  if approach != :ruling and by.id != feud.attackers[0] and by.id != feud.defenders[0] {
    expect status_and_code(reply) == "403 not_a_party"
  } else if not feud.is_open {
    expect status_and_code(reply) == "409 feud_ended"
  } else if approach == :withdraw
      or (approach == :offer and (feud.offered_by else by.id) == by.id) {
    if feud.offered_by == by.id { feud.offered_by = none }
    if approach == :offer { feud.offered_by = by.id }
    expect state_after(reply) == "open null null {json.encode(feud.offered_by)}"
  } else {
    feud.is_open = false
    if approach == :surrender { feud.surrendered_by = by.id }
    expect state_after(reply) == match approach {
      :surrender if by.id == feud.attackers[0] => "ended surrender defenders null"
      :surrender => "ended surrender attackers null"
      :ruling => "ended ruling null null"
      else => "ended peace null null"
    }
  }
}

fn Model.pass_a_day(edit self) {
  scenarios.move_clock(24h)
  for edit feud in @feuds { feud.surrendered_by = none }
}

fn Model.compare_feuds(self, party: Party) {
  for (status, is_open) in [("open", true), ("ended", false)] {
    ids = List.filled_by(@feuds.size, at => @feuds.size - at)
    expected = ids.filter(id => @feuds[id - 1].is_open == is_open and @feuds[id - 1].has(party))
    expect feuds_listed("guild_id={party.id}&status={status}") == expected
  }
}

fn Model.compare_treaties(self, viewer: Party) {
  reply = viewer.client.get("/treaties")
  listed = List.filled_by(reply.int_at("items.size"), at => {
    (id, status) = (reply.text_at("items.{at}.id"), reply.text_at("items.{at}.status"))
    renouncer = if status == "renounced" {
      reply.json_at("items.{at}.renounced_by")
    } else {
      "null"
    }

    "{id} {status} {reply.json_at("items.{at}.is_secret")} {renouncer}"
  })

  expected = @treaties.filter(treaty => treaty.is_seen_by(viewer)).map(treaty => {
    "{treaty.pledge.id} {treaty.status} {treaty.pledge.is_secret} {json.encode(treaty.renounced_by)}"
  })

  expect listed.sorted() == expected.sorted()
}

fn Model.compare_record(self, party: Party, viewer: Party) {
  seen = @treaties.filter(treaty => treaty.is_own(party) and treaty.is_seen_by(viewer))
  expect party.record(viewer.client)
    == (
      seen.count(treaty => treaty.status == "active"),
      @treaties.sum(treaty => treaty.honored_by.count(guild => guild == party.id)),
      @treaties.count(treaty => treaty.broken_by.has(party.id)),
      seen.count(treaty => treaty.renounced_by == party.id),
    )
}

// Most steps make or sign a treaty, so that feuds have enough of them to spread through.
fn Model.take_step(edit self, edit rng: random.Rng) {
  var parties = copy @parties
  rng.shuffle(edit parties)
  (by, other) = (parties[0], parties[1])
  proposals = @treaties.filter(treaty => treaty.status == "proposed")
  match rng.below(27) {
    0..=7 => @propose(by, other, Kind.all[rng.below(3)], is_secret: rng.below(2) == 0)
    8..=13 => if rng.choice(proposals) is some(proposal) {
      at = @treaties.find(proposal) else panic("it's from that list")
      @make_move(copy @parties[proposal.pledge.recipient_id - 1], :sign, at)
    }
    14..=16 => if not @treaties.is_empty() {
      @make_move(by, Move.all[rng.below(3)], rng.below(@treaties.size))
    }
    17..=18 => @preview(by, other)
    19..=22 => if not @feuds.is_empty() {
      // Mostly it's an original party of a recent feud.
      id = @feuds.size - rng.below(min(@feuds.size, 3))
      guild = [@feuds[id - 1].attackers[0], @feuds[id - 1].defenders[0], by.id][rng.below(3)]
      approach = [Approach.offer, :offer, :offer, :withdraw, :surrender, :ruling][rng.below(6)]
      @settle(copy @parties[guild - 1], approach, id)
      @compare_feuds(other)
    }
    23 => @pass_a_day()
    else => {
      @preview(by, other)
      @declare(by, other)
      for viewer in @parties { @compare_treaties(viewer) }
      for party in @parties { @compare_record(party, viewer: by) }
    }
  }

  @compare_treaties(other)
  @compare_record(by, viewer: parties[rng.below(2)])
}

test "treaties, previews, feuds and records agree with a plain model" {
  set_time_limit(5m)
  var rng = random.new(each(0..6))
  with_server(() => {
    var model = Model { parties: List.filled_by(5, at => found("Guild {at + 1}", at + 1)) }
    for _ in 0..200 {
      model.take_step(edit rng)
      wait(1s)  // This keeps each leader under the limit on previews.
    }
  })
}

// This goes by the replies alone, and not by what the model expects of them.
test "whatever its leaders do, a guild's record never goes down" {
  set_time_limit(5m)
  var rng = random.new(each(6..8))
  with_server(() => {
    var model = Model { parties: List.filled_by(4, at => found("Guild {at + 1}", at + 1)) }
    readers = [anonymous(), model.parties[0].client]
    var last = Map<(Int, Int), Counts>()
    for _ in 0..150 {
      model.take_step(edit rng)
      for party in model.parties {
        for at, reader in readers {
          now = party.record(reader)
          before = last.get((party.id, at)) else (0, 0, 0, 0)
          expect now.1 >= before.1 and now.2 >= before.2 and now.3 >= before.3
          last[(party.id, at)] = now
        }
      }

      wait(1s)  // This keeps each leader under the limit on previews.
    }

    ends = last.values()
    expect ends.any(end => end.1 > 0) and ends.any(end => end.2 > 0) and ends.any(end => end.3 > 0)
  })
}

// It reads the sides as a player would, and shares nothing with the cascade or the model.
fn is_anyone_comrade_and_enemy() -> Bool {
  var are_comrades = Map<(Int, Int), Bool>()
  for id in feuds_listed("status=open") {
    feud = anonymous().get("/feuds/{id}")
    sides = ["attackers", "defenders"].map(side => json.decode<List<Int>>(feud.json_at(side)))
    for one in sides[0] + sides[1] {
      for other in sides[0] + sides[1] {
        is_comrade = sides[0].has(one) == sides[0].has(other)
        if are_comrades.get_or_insert((one, other), is_comrade) != is_comrade { return true }
      }
    }
  }

  false
}

// The histories above have too few guilds for many feuds to be open at once.
test "in a realm with many open feuds, nobody is both a comrade and an enemy" {
  set_time_limit(5m)
  var rng = random.new(each(0..3))
  with_server(() => {
    var model = Model { parties: List.filled_by(14, at => found("Guild {at + 1}", at + 1)) }
    for _ in 0..30 {
      var parties = copy model.parties
      rng.shuffle(edit parties)
      model.preview(parties[0], parties[1])
      model.declare(parties[0], parties[1])
      expect not is_anyone_comrade_and_enemy()

      signed = model.treaties.size
      model.propose(parties[2], parties[3], Kind.all[rng.below(3)], is_secret: rng.below(2) == 0)
      if model.treaties.size > signed { model.make_move(parties[3], :sign, signed) }
      if rng.below(4) == 0 {
        model.settle(parties[0], :ruling, 1 + rng.below(model.feuds.size))
      }

      wait(1s)
    }

    barred = test_db.rows("select count(*) from chronicle_entry where kept_feud_id is not null")
    expect barred[0][0] != "0"
  })
}
