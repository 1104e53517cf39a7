// The tables.
import server/db
import server/db_rules
import server/idempotency_sql

pub type Migrations {}

// At startup the server runs any of these that it hasn't run before. To change a table, add a step
// at the end, and never edit one that has run.
pub Migrations is db.Schema {
  steps = [
    db.app_id("f9364fc1f3f39476"),
    idempotency_sql.create_table,
    db.step(
      "create_account",
      """
        create table account (
          id bigserial primary key,
          name text not null,
          role text not null,
          token_hash bytea unique);
        insert into account (name, role) values ('admin', 'manager')
        """,
    ),
    db.step(
      "create_pen",
      """
        create table pen (
          id bigserial primary key,
          name text not null unique,
          limit_kg numeric(10, 3) not null check (limit_kg > 0))
        """,
    ),
    db.step(
      "create_hatchery",
      "create table hatchery (id bigserial primary key, name text not null unique)",
    ),
    db.step(
      "create_entry",
      """
        create table entry (
          id bigserial primary key,
          at timestamptz not null,
          event jsonb not null,
          pen_ids bigint[] not null,
          recorded_by bigint not null references account,
          recorded_at timestamptz not null);
        create index entry_by_time on entry (at, id)
        """,
    ),
    db.step(
      "create_estimates",
      """
        create table farm_lock (id bigint primary key);
        insert into farm_lock values (1);
        create table pen_state (
          pen_id bigint not null references pen,
          at timestamptz not null,
          entry_id bigint not null references entry,
          stock jsonb not null,
          primary key (pen_id, at, entry_id));
        create index pen_state_by_time on pen_state (at);
        create table posting (
          at timestamptz not null,
          entry_id bigint not null references entry,
          kind text not null,
          group_id bigint not null references entry,
          pen_id bigint not null references pen,
          fish bigint not null check (fish >= 0),
          mg bigint not null check (mg >= 0),
          is_shared boolean not null);
        create index posting_by_time on posting (at);
        create index posting_by_group on posting (group_id, at, entry_id)
        """,
    ),
    db.step("add_moves", "alter table posting add column to_pen_id bigint references pen"),
    db.step(
      "create_revision",
      """
        alter table entry
          add column is_void boolean not null default false,
          add column revisions bigint not null default 0;
        create table revision (
          entry_id bigint not null references entry,
          number bigint not null,
          at timestamptz not null,
          event jsonb not null,
          is_void boolean not null,
          reason text not null,
          changed_by bigint not null references account,
          changed_at timestamptz not null,
          primary key (entry_id, number))
        """,
    ),
    // Nothing that was recorded can be lost.
    db_rules.on_update(
      "entry_keeps_what_it_said",
      "entry",
      """
        new.revisions = old.revisions + 1 and exists (
          select 1 from revision where entry_id = old.id and number = new.revisions
            and at = old.at and event = old.event and is_void = old.is_void)
        """,
    ),
    db_rules.on_delete("entry_is_kept", "entry", "false"),
    db_rules.on_update("revision_is_final", "revision", "false"),
    db_rules.on_delete("revision_is_kept", "revision", "false"),
    db.step(
      "index_stockings",
      "create index stocking_by_time on entry (at, id) where event ->> 'kind' = 'stocking'",
    ),
    db.step(
      "admin_has_no_stored_token",
      """
        update account set token_hash = null where id = 1;
        alter table account add check (id <> 1 or token_hash is null)
        """,
    ),
    // Postgres takes a unique column for a key, whose change has to wait for any transaction that
    // has referred to its row, as an entry does to its account. A partial index doesn't make a key.
    db.step(
      "token_is_not_a_key",
      """
        alter table account drop constraint account_token_hash_key;
        create unique index account_by_token on account (token_hash) where token_hash is not null
        """,
    ),
  ]
}
