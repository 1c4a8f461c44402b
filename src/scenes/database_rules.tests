// What the database refuses by itself, whatever the server sends it.
import sql
import server/scenarios { anonymous }
import server/test_db
import ./helpers/players { register, triangle, with_realm }
import ./helpers/replies { chronicle_of, sides_in }
import ./helpers/stage { database_error, with_rows_before, with_server }

with scenarios

test "the database itself refuses to rewrite history" {
  with_server(() => {
    world = triangle()
    expect world.ravens.declare(world.wolves).status() == 201
    expect database_error("update guild set members = 5") == ""
    expect database_error("update chronicle_entry set text = ''")
      .contains("chronicle_is_never_edited")
    expect database_error("delete from chronicle_entry").contains("chronicle_is_never_deleted")
    expect database_error("update treaty set status = 'active'").contains("treaty_never_goes_back")
    expect database_error("""
      update treaty set status = 'proposed', signed_at = null, seniority = null
      where status = 'active'
      """)
      .contains("treaty_never_goes_back")
    expect database_error("update treaty set is_secret = true").contains("treaty_never_goes_back")
    expect database_error("update treaty set seniority = -seniority")
      .contains("treaty_never_goes_back")
    expect database_error("""
      insert into chronicle_entry (feud_id, position, round, guild_id, deed, side, partner_id, text)
      values (1, 9, 1, 3, 'joined', 'attackers', 1, '')
      """)
      .contains("one_side_each")
  })
}

test "the database itself keeps a treaty's terms, and deletes only proposals" {
  with_server(() => {
    world = triangle()
    expect world.otters.renounce(world.older).status() == 200
    _ = world.ravens.propose(:neutrality, world.wolves)

    terms = "treaty_terms_never_change"
    expect database_error("update treaty set kind = 'oath' where status = 'active'").contains(terms)
    expect database_error("update treaty set proposer_id = 2 where status = 'active'")
      .contains(terms)
    expect database_error("update treaty set recipient_id = 2 where status = 'active'")
      .contains(terms)
    expect database_error("update treaty set signed_at = 'epoch' where status = 'active'")
      .contains(terms)
    expect database_error("update treaty set id = 'other' where status = 'active'").contains(terms)
    expect database_error("update treaty set kind = 'oath' where status = 'proposed'")
      .contains(terms)

    for status in ["active", "renounced"] {
      expect database_error("delete from treaty where status = {status}")
        .contains("signed_treaty_is_kept")
    }

    expect database_error("delete from treaty where status = 'proposed'") == ""
    expect test_db.rows("select count(*) from treaty")[0][0] == "2"
  })
}

test "the database itself keeps who renounced a treaty, which has to be one of its parties" {
  with_server(() => {
    world = triangle()
    expect database_error("update treaty set renounced_by = 3").contains("renouncer_is_a_party")
    expect database_error("update treaty set status = 'renounced', renounced_by = 1")
      .contains("renouncer_is_a_party")

    expect world.otters.renounce(world.newer).status() == 200
    for other in [some(world.ravens.id), none] {
      expect database_error("update treaty set renounced_by = {other} where id = {world.newer}")
        .contains("renouncer_never_changes")
    }
  })
}

test "the database itself refuses to rename a guild" {
  with_server(() => {
    _ = register("Ravens")
    expect database_error("update guild set name = 'Crows'").contains("guild_is_never_renamed")
    expect database_error("update guild set name_key = 'crows'").contains("guild_is_never_renamed")
  })
}

const late_entry: Sql = """
  insert into chronicle_entry (feud_id, position, round, guild_id, deed, partner_id, text)
  values (1, (select count(*) from chronicle_entry), 1, 3, 'broke', 2, '')
  """

test "the database itself keeps a saved feud as it was declared" {
  with_server(() => {
    world = triangle()
    feud = world.ravens.declare(world.wolves)
    told = chronicle_of(feud).body
    expect database_error("update feud set attacker_id = 3").contains("feud_stays_as_declared")
    expect database_error("update feud set defender_id = 3").contains("feud_stays_as_declared")
    expect database_error("update feud set declared_at = 'epoch'")
      .contains("feud_stays_as_declared")
    expect database_error("delete from feud").contains("chronicle_entry_feud_id_fkey")
    expect database_error("truncate chronicle_entry") != ""  // This refusal doesn't name its rule.
    expect database_error("{late_entry}").contains("chronicle_is_never_added_to")
    expect anonymous().get("/feuds/1").body == feud.body and chronicle_of(feud).body == told
  })
}

test "the database itself lets a feud end once, and keeps how it ended" {
  with_realm(realm => {
    _ = realm.start_feud()
    expect database_error("update feud set id = 2") != ""
    expect database_error("update feud set saved_in = pg_current_xact_id()")
      .contains("feud_stays_as_declared")
    expect database_error("update feud set attackers = attackers || 3::bigint")
      .contains("feud_keeps_its_sides")
    expect database_error("update feud set defenders = defenders || 3::bigint")
      .contains("feud_keeps_its_sides")
    expect database_error("update feud set status = 'ended'").contains("feud_ends_once")
    expect database_error("update feud set ended_at = now()").contains("ending_is_dated")
    expect database_error("update feud set ending = 'peace', ended_at = now()")
      .contains("open_feud_has_no_ending")
    expect database_error("update feud set winner = 'attackers'").contains("winner_fits_ending")
    expect database_error("update feud set peace_offered_by = 3").contains("offer_is_a_partys")
    expect database_error("""
      insert into feud (attacker_id, defender_id, status, attackers, defenders)
      values (1, 3, 'open', array[1], array[3])
      """)
      .contains("one_open_feud_each")

    ended = realm.ravens.surrender(1)
    expect database_error("update feud set winner = 'attackers'").contains("feud_ends_once")
    expect database_error("update feud set ending = 'ruling'").contains("feud_ends_once")
    expect database_error("update feud set ended_at = 'epoch'").contains("feud_ends_once")
    expect database_error(
      "update feud set status = 'open', ended_at = null, ending = null, winner = null"
    ).contains("feud_ends_once")
    expect anonymous().get("/feuds/1").body == ended.body
  })
}

const old_feud: Sql = """
  insert into guild (name, name_key, members) select n, n, 1 from generate_series(1, 3) n;
  insert into feud (attacker_id, defender_id) values (1, 2);
  insert into chronicle_entry (feud_id, position, round, guild_id, deed, side, partner_id, text)
  values (1, 0, 0, 1, 'declared', 'attackers', 2, ''), (1, 1, 0, 2, 'was_attacked', 'defenders', 1, '')
  """

test "the database itself also keeps a feud that was saved before it had those rules" {
  with_rows_before(:feud_is_never_edited, [old_feud], () => {
    expect sides_in(anonymous().get("/feuds/1")) == "[1] vs [2]"
    expect database_error("update feud set attacker_id = 3").contains("feud_stays_as_declared")
    expect database_error("update feud set status = 'open'").contains("open_feud_has_sides")
    expect database_error("update feud set ending = 'peace', ended_at = now()")
      .contains("feud_ends_once")
    expect database_error("{late_entry}").contains("chronicle_is_never_added_to")
  })
}
