// Feuds and treaties that earlier builds saved. names.tests has their names.
import sql
import server/scenarios { anonymous }
import ./helpers/players { new_leader }
import ./helpers/replies {
  chronicle_of, feuds_listed, last_entry, public_status, renouncer_in, sides_in, state_of,
  status_and_code,
}
import ./helpers/stage { database_error, with_rows, with_rows_before }

with scenarios

const two_old_feuds: Sql = """
  insert into guild (name, name_key, members) values ('Ravens', 'ravens', 20), ('Wolves', 'wolves', 20);
  with saved as (
    insert into feud (attacker_id, defender_id, declared_at)
    values (1, 2, now() - interval '1h'), (1, 2, now()) returning id)
  insert into chronicle_entry (feud_id, position, round, guild_id, deed, side, partner_id, text)
  select id, 0, 0, 1, 'declared', 'attackers', 2, 'First.' from saved
  union all select id, 1, 0, 2, 'was_attacked', 'defenders', 1, 'Second.' from saved
  """

test "feuds that were saved before they had a status ended as they were declared" {
  with_rows_before(:add_feud_status, [two_old_feuds], () => {
    for id in [1, 2] {
      feud = anonymous().get("/feuds/{id}")
      expect state_of(feud) == "ended null null null" and sides_in(feud) == "[1] vs [2]"
      expect feud.text_at("ended_at") == feud.text_at("declared_at")
      expect anonymous().get("/feuds").text_at("items.{2 - id}.ended_at")
        == feud.text_at("ended_at")
      expect chronicle_of(feud).json_at("items.1")
        == `{"round":0,"guild_id":2,"deed":"was_attacked","side":"defenders","partner_id":1,"text":"Second."}`
    }

    expect status_and_code(new_leader(1).surrender(2)) == "409 feud_ended"
    expect new_leader(1).declare(new_leader(2)).status() == 201
    expect feuds_listed("status=open") == [3] and feuds_listed("guild_id=2&status=ended") == [2, 1]
  })
}

// The Otters joined the Wolves against the Ravens, and the Moles renounced a pact with the Bears.
const old_realm: Sql = """
  insert into guild (name, name_key, members) select n, n, 20 from generate_series(1, 5) n;
  insert into treaty (id, kind, proposer_id, recipient_id, is_secret, status, signed_at, seniority)
  values ('honored', 'pact', 3, 2, false, 'active', now(), nextval('treaty_seniority')),
    ('broken', 'pact', 3, 1, false, 'broken', now(), nextval('treaty_seniority')),
    ('renounced', 'pact', 4, 5, false, 'renounced', now(), nextval('treaty_seniority'));
  with saved as (
    insert into feud (attacker_id, defender_id, status, attackers, defenders)
    values (1, 2, 'open', array[1], array[2, 3]))
  insert into chronicle_entry
    (feud_id, position, round, guild_id, deed, side, partner_id, treaty_id, kept_treaty_id, text)
  values (1, 0, 0, 1, 'declared', 'attackers', 2, null, null, ''),
    (1, 1, 0, 2, 'was_attacked', 'defenders', 1, null, null, ''),
    (1, 2, 1, 3, 'joined', 'defenders', 2, 'honored', null, ''),
    (1, 3, 1, 3, 'broke', 'defenders', 1, 'broken', 'honored', '')
  """

fn with_old_realm(scene: fn()) { with_rows_before(:add_renounced_by, [old_realm], scene) }

test "a treaty that was renounced before `renounced_by` was saved doesn't say by whom" {
  with_old_realm(() => {
    expect public_status("renounced") == "renounced"
    expect renouncer_in(anonymous().get("/treaties/renounced")) == ""
    expect database_error("update treaty set renounced_by = 4 where id = 'renounced'")
      .contains("renouncer_never_changes")
    expect renouncer_in(new_leader(2).renounce("honored")) == "2"
  })
}

test "a record counts older feuds, and no renunciation from before `renounced_by` was saved" {
  with_old_realm(() => {
    expect new_leader(3).record() == (1, 1, 1, 0)
    expect new_leader(4).record() == (0, 0, 0, 0) and new_leader(5).record() == (0, 0, 0, 0)
  })
}

// Guild 3 joined guild 1's attack on its vassal, guild 2.
const vassal_blamed: Sql = """
  insert into guild (name, name_key, members) select n, n, 20 from generate_series(1, 3) n;
  insert into treaty (id, kind, proposer_id, recipient_id, is_secret, status, signed_at, seniority)
  values ('oath', 'oath', 2, 3, false, 'broken', now(), nextval('treaty_seniority')),
    ('pact', 'pact', 3, 1, false, 'active', now(), nextval('treaty_seniority'));
  with saved as (
    insert into feud (attacker_id, defender_id, status, attackers, defenders)
    values (1, 2, 'open', array[1, 3], array[2]))
  insert into chronicle_entry
    (feud_id, position, round, guild_id, deed, side, partner_id, treaty_id, text)
  values (1, 0, 0, 1, 'declared', 'attackers', 2, null, ''),
    (1, 1, 0, 2, 'was_attacked', 'defenders', 1, null, ''),
    (1, 2, 1, 3, 'joined', 'attackers', 1, 'pact', ''),
    (1, 3, 2, 2, 'broke', 'defenders', 3, 'oath', '2 broke their oath of loyalty to 3.')
  """

test "a chronicle that an earlier build saved still blames the vassal" {
  with_rows([vassal_blamed], () => {
    expect last_entry(anonymous().get("/feuds/1/chronicle"), "items", "text")
      == "2 broke their oath of loyalty to 3."
    expect new_leader(2).record() == (0, 0, 1, 0) and new_leader(3).record() == (1, 1, 0, 0)
  })
}
