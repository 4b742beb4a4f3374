// The tables. `stet test` checks every statement in the program against them.
import server/db

pub type Migrations {}

// At startup the server runs any of these that it hasn't run before. To change a table, add a step
// at the end, and never edit one that has run.
pub Migrations is db.Schema {
  steps = [
    db.app_id("49553b9dc0b19997"),
    db.step(
      "create_account",
      """
        create table account (
          id bigserial primary key,
          name text not null unique,
          role text not null,
          token_hash bytea unique);
        insert into account (name, role) values ('admin', 'admin')
        """,
    ),
    db.step(
      "create_item",
      """
        create table item (
          sku text primary key,
          name text not null,
          unit_cost numeric(9, 2) not null,
          supplier_days integer not null,
          target_percent numeric(5, 2) not null,
          promised_minutes integer not null,
          patience_minutes integer not null,
          check (promised_minutes <= patience_minutes))
        """,
    ),
  ]
}
