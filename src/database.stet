// The tables. `stet test` checks every statement in the program against them.
import server/db
import server/db_rules

pub type Migrations {}

// At startup the server runs any of these that it hasn't run before. To change a table, add a step
// at the end, and never edit one that has run.
pub Migrations is db.Schema {
  steps = [
    db.app_id("49553b9dc0b19997"),
    db.step(
      "create_account",
      """
        create table account (
          id bigserial primary key,
          name text not null unique,
          role text not null,
          token_hash bytea unique);
        insert into account (name, role) values ('admin', 'admin')
        """,
    ),
    db.step(
      "create_item",
      """
        create table item (
          sku text primary key,
          name text not null,
          unit_cost numeric(9, 2) not null,
          supplier_days integer not null,
          target_percent numeric(5, 2) not null,
          promised_minutes integer not null,
          patience_minutes integer not null,
          check (promised_minutes <= patience_minutes))
        """,
    ),
    db.step(
      "create_site",
      """
        create table site (
          code text primary key,
          name text not null,
          hub text not null references site,
          minutes_from_warehouse integer not null,
          minutes_from_hub integer not null,
          check ((code = 'warehouse') = (hub = 'warehouse')));
        create index site_by_hub on site (hub);
        insert into site values ('warehouse', 'Central warehouse', 'warehouse', 0, 0)
        """,
    ),
    db_rules.always(
      "hub_is_a_hub",
      "site",
      "exists (select 1 from site parent where parent.code = site.hub and parent.hub = parent.code)",
      message: "A region's hub can't have a hub of its own.",
    ),
    db.step(
      "add_account_site",
      """
        alter table account
          add column site text references site,
          add check ((role = 'clerk') = (site is not null))
        """,
    ),
  ]
}
