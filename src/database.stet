// The tables, and the rules that the database keeps whichever route writes to it.
import server/db
import server/idempotency_sql

pub type Migrations {}

// To change a table, add a step at the end. Never edit one that has run.
pub Migrations is db.Schema {
  steps = [
    db.app_id("f65f7eff52278064"),
    idempotency_sql.create_table,
    db.step(
      "create_account",
      """
        create table account (
          id bigserial primary key,
          name text not null,
          role text not null check (role in ('clerk', 'reviewer')),
          token_hash bytea unique)
        """,
    ),
    db.step(
      "create_places",
      """
        create table center (code text primary key, name text not null);
        create table city (code text primary key, name text not null, requirements jsonb not null)
        """,
    ),
  ]
}
