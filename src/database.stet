// The tables.
import server/db
import server/idempotency_sql

pub type Migrations {}

// At startup the server runs any of these that it hasn't run before. To change a table, add a step
// at the end, and never edit one that has run.
pub Migrations is db.Schema {
  steps = [
    db.app_id("f9364fc1f3f39476"),
    idempotency_sql.create_table,
    db.step(
      "create_account",
      """
        create table account (
          id bigserial primary key,
          name text not null,
          role text not null,
          token_hash bytea unique);
        insert into account (name, role) values ('admin', 'manager')
        """,
    ),
    db.step(
      "create_pen",
      """
        create table pen (
          id bigserial primary key,
          name text not null unique,
          limit_kg numeric(10, 3) not null check (limit_kg > 0))
        """,
    ),
    db.step(
      "create_hatchery",
      "create table hatchery (id bigserial primary key, name text not null unique)",
    ),
  ]
}
