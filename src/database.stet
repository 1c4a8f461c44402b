// The tables.
import server/db
import server/db_rules
import server/idempotency_sql

pub type Migrations {}

// At startup the server runs any of these that it hasn't run before. To change a table, add a step
// at the end, and never edit one that has run.
pub Migrations is db.Schema {
  steps = [
    // Another app has another id, so neither starts on the other's database.
    db.app_id("4df5e42070cbe1e6"),
    idempotency_sql.create_table,
    db.step(
      "create_guild",
      """
        create table guild (
          id bigserial primary key,
          name text not null,
          name_key text not null unique,
          members bigint not null check (members >= 1),
          token_hash bytea unique)
        """,
    ),
    // A treaty's id is random, since gaps in a count would give the secret ones away. For the same
    // reason `seniority`, which numbers the treaties as they're signed, is never shown.
    db.step(
      "create_treaty",
      """
        create table treaty (
          id text primary key,
          kind text not null check (kind in ('oath', 'neutrality', 'pact')),
          proposer_id bigint not null references guild,
          recipient_id bigint not null references guild,
          is_secret boolean not null,
          status text not null default 'proposed'
            check (status in ('proposed', 'active', 'renounced', 'broken')),
          proposed_at timestamptz not null default now(),
          signed_at timestamptz,
          seniority bigint unique,
          check (proposer_id <> recipient_id),
          check ((status = 'proposed') = (signed_at is null)),
          check ((status = 'proposed') = (seniority is null)));
        create sequence treaty_seniority;
        create unique index one_open_treaty_of_a_kind
          on treaty (least(proposer_id, recipient_id), greatest(proposer_id, recipient_id), kind)
          where status in ('proposed', 'active');
        create index treaty_by_proposer on treaty (proposer_id, proposed_at, id);
        create index treaty_by_recipient on treaty (recipient_id, proposed_at, id);
        create index treaty_by_time on treaty (proposed_at, id)
        """,
    ),
    db_rules.on_update(
      "treaty_never_goes_back",
      "treaty",
      """
        (old.status = 'proposed' or new.seniority = old.seniority)
        and (old.status in ('proposed', 'active') or new.status = old.status)
        and (old.is_secret or not new.is_secret)
        """,
    ),
    db.step(
      "create_feud",
      """
        create table feud (
          id bigserial primary key,
          attacker_id bigint not null references guild,
          defender_id bigint not null references guild,
          declared_at timestamptz not null default now(),
          check (attacker_id <> defender_id));
        create index feud_by_attacker on feud (attacker_id, declared_at);
        create table chronicle_entry (
          feud_id bigint not null references feud,
          position bigint not null,
          round bigint not null,
          guild_id bigint not null references guild,
          deed text not null check (deed in ('declared', 'was_attacked', 'joined', 'broke')),
          side text check (side in ('attackers', 'defenders')),
          partner_id bigint not null references guild,
          treaty_id text references treaty,
          kept_treaty_id text references treaty,
          text text not null,
          primary key (feud_id, position));
        create unique index one_side_each on chronicle_entry (guild_id, feud_id)
          where deed <> 'broke'
        """,
    ),
    db_rules.on_update("chronicle_is_never_edited", "chronicle_entry", "false"),
    db_rules.on_delete("chronicle_is_never_deleted", "chronicle_entry", "false"),
    // Its chronicle refers to a feud, which keeps it from being deleted too.
    db_rules.on_update("feud_is_never_edited", "feud", "false"),
    // Only the transaction that saves a feud can write its chronicle. A step from db_rules can't
    // ask which transaction it's in, and would run for each entry, where this runs for each batch.
    db.step(
      "chronicle_is_never_added_to",
      """
        alter table feud add column saved_in xid8 not null default pg_current_xact_id();
        create function refuse_late_entries() returns trigger language plpgsql as $$
        begin
          if exists (
            select 1 from (select distinct feud_id from added) told
            where not exists (
              select 1 from feud where id = told.feud_id and saved_in = pg_current_xact_id()))
          then
            raise check_violation using constraint = 'chronicle_is_never_added_to';
          end if;
          return null;
        end $$;
        create trigger chronicle_is_never_added_to after insert on chronicle_entry
          referencing new table as added for each statement execute function refuse_late_entries()
        """,
    ),
    db_rules.on_update(
      "treaty_terms_never_change",
      "treaty",
      """
        new.id = old.id and new.kind = old.kind
        and new.proposer_id = old.proposer_id and new.recipient_id = old.recipient_id
        and (old.status = 'proposed' or new.signed_at = old.signed_at)
        """,
    ),
    db_rules.on_delete("signed_treaty_is_kept", "treaty", "old.status = 'proposed'"),
    db_rules.on_update(
      "guild_is_never_renamed",
      "guild",
      "new.name = old.name and new.name_key = old.name_key",
    ),
    // Anyone may read these at any rate, so a page mustn't have to search past what it won't show.
    db.step(
      "index_public_treaties",
      """
        create index concurrently if not exists public_treaty_by_status
          on treaty (status, proposed_at, id) where not is_secret
        """,
    ),
    db.step("drop_treaty_by_time", "drop index concurrently if exists treaty_by_time"),
    db.step(
      "index_sides",
      """
        create index concurrently if not exists joining_by_feud on chronicle_entry (feud_id, position)
          where deed <> 'broke'
        """,
    ),
    // A foreign key can't refer to a partial index. So Postgres lets a token be replaced without
    // waiting for a feud that names its guild.
    db.step(
      "index_tokens",
      """
        create unique index concurrently if not exists guild_by_token on guild (token_hash)
          where token_hash is not null
        """,
    ),
    db.step("drop_token_key", "alter table guild drop constraint guild_token_hash_key"),
    // guilds.reserve_old_names fills this. Several old guilds may share one of its keys.
    db.step("create_reserved_name", "create table reserved_name (name_key text primary key)"),
    // A feud from an earlier build gets the default, so it has ended, with no `ended_at` or
    // `ending`.
    db.step(
      "add_feud_status",
      """
        alter table feud
          add column status text not null default 'ended' check (status in ('open', 'ended')),
          add column ended_at timestamptz,
          add column ending text check (ending in ('peace', 'surrender', 'ruling')),
          add column winner text check (winner in ('attackers', 'defenders')),
          add column peace_offered_by bigint,
          add constraint ending_is_dated check ((ending is null) = (ended_at is null)),
          add constraint open_feud_has_no_ending check (status = 'ended' or ending is null),
          add constraint winner_fits_ending check (case ending
            when 'surrender' then winner is not null when 'ruling' then true else winner is null end),
          add constraint offer_is_a_partys check (peace_offered_by is null
            or (status = 'open' and peace_offered_by in (attacker_id, defender_id)))
        """,
    ),
    db.step(
      "index_open_feuds",
      "create index concurrently if not exists open_feud on feud (id) where status = 'open'",
    ),
    db.step(
      "index_ended_feuds",
      "create index concurrently if not exists ended_feud on feud (id) where status = 'ended'",
    ),
    // These two take the place of feud_is_never_edited. Only an open feud's offer or ending is set.
    db_rules.on_update(
      "feud_stays_as_declared",
      "feud",
      """
        new.id = old.id and new.attacker_id = old.attacker_id and new.defender_id = old.defender_id
        and new.declared_at = old.declared_at and new.saved_in = old.saved_in
        """,
    ),
    db_rules.on_update(
      "feud_ends_once",
      "feud",
      "old.status = 'open' and (new.status = 'open' or new.ending is not null)",
    ),
    db_rules.drop("feud_is_never_edited"),
    db.step(
      "one_open_feud_each",
      """
        create unique index concurrently if not exists one_open_feud_each on feud (attacker_id)
          where status = 'open'
        """,
    ),
    db.step(
      "index_surrenders",
      """
        create index concurrently if not exists surrender_by_time on feud (ended_at)
          where ending = 'surrender'
        """,
    ),
    db.step(
      "add_kept_feud",
      "alter table chronicle_entry add column kept_feud_id bigint references feud",
    ),
    // The chronicle has a feud's sides too. sides.stet says why, and which to read.
    db.step(
      "add_feud_sides",
      """
        alter table feud
          add column attackers bigint[] not null default array[]::bigint[],
          add column defenders bigint[] not null default array[]::bigint[],
          add constraint open_feud_has_sides
            check (status = 'ended' or (cardinality(attackers) > 0 and cardinality(defenders) > 0))
        """,
    ),
    db_rules.on_update(
      "feud_keeps_its_sides",
      "feud",
      "new.attackers = old.attackers and new.defenders = old.defenders",
    ),
    // Earlier builds didn't save who renounced a treaty, so theirs have null here for good.
    db.step(
      "add_renounced_by",
      """
        alter table treaty
          add column renounced_by bigint,
          add constraint renouncer_is_a_party check (renounced_by is null
            or (status = 'renounced' and renounced_by in (proposer_id, recipient_id)))
        """,
    ),
    db_rules.on_update(
      "renouncer_never_changes",
      "treaty",
      "old.status = 'active' or new.renounced_by is not distinct from old.renounced_by",
    ),
    // Anyone may read a record at any rate, so it mustn't have to search the rest of a history.
    db.step(
      "index_active_proposers",
      """
        create index concurrently if not exists active_treaty_by_proposer on treaty (proposer_id)
          where status = 'active'
        """,
    ),
    db.step(
      "index_active_recipients",
      """
        create index concurrently if not exists active_treaty_by_recipient on treaty (recipient_id)
          where status = 'active'
        """,
    ),
    db.step(
      "index_renouncers",
      """
        create index concurrently if not exists treaty_by_renouncer on treaty (renounced_by)
          where renounced_by is not null
        """,
    ),
    db.step(
      "index_deeds",
      """
        create index concurrently if not exists deed_by_guild on chronicle_entry (guild_id, deed)
          where deed in ('joined', 'broke')
        """,
    ),
  ]
}
