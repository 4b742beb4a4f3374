// The steps that build the tables. To see the tables as they are today, read tables.sql.
// `stet test` checks every statement in the program against them.
import sql
import server/db
import server/db_rules

// This is true of every movement. A statement says it to use the index of an item's movements by
// time.
//
// Each index that begins with the item is partial, so that only the statements that it's for can
// use it. If an item is newer than Postgres's statistics, they all look as quick as each other, and
// it would find one reference by reading the item's whole history.
pub const by_time: Sql = "at >= '1970-01-01T00:00:00Z'"

// The hour of the clock that a transfer arrived in, written as the index of journeys has it.
pub const arrival_hour: Sql = "date_trunc('hour', arrived_at at time zone 'UTC')"

// Every return that doesn't fit gets these words, so that a clerk can't tell the reasons apart.
pub const misfit_return: Literal =
  "A return has to follow its sale, and can't take back more than is left of it."

// The tasks that are still to be done.
pub const unfinished: Sql = "state in ('open', 'ordered')"

pub type Migrations {}

// At startup the server runs any of these that it hasn't run before. To change a table, add a step
// at the end and bring tables.sql up to date. Never edit a step that has run.
pub Migrations is db.Schema {
  steps = [
    db.app_id("49553b9dc0b19997"),
    db.step(
      "create_account",
      """
        create table account (
          id bigserial primary key,
          name text not null unique,
          role text not null,
          token_hash bytea unique);
        insert into account (name, role) values ('admin', 'admin')
        """,
    ),
    db.step(
      "create_item",
      """
        create table item (
          sku text primary key,
          name text not null,
          unit_cost numeric(9, 2) not null,
          supplier_days integer not null,
          target_percent numeric(5, 2) not null,
          promised_minutes integer not null,
          patience_minutes integer not null,
          check (promised_minutes <= patience_minutes))
        """,
    ),
    db.step(
      "create_site",
      """
        create table site (
          code text primary key,
          name text not null,
          hub text not null references site,
          minutes_from_warehouse integer not null,
          minutes_from_hub integer not null,
          check ((code = 'warehouse') = (hub = 'warehouse')));
        create index site_by_hub on site (hub);
        insert into site values ('warehouse', 'Central warehouse', 'warehouse', 0, 0)
        """,
    ),
    db_rules.always(
      "hub_is_a_hub",
      "site",
      "exists (select 1 from site parent where parent.code = site.hub and parent.hub = parent.code)",
      message: "A region's hub can't have a hub of its own.",
    ),
    db.step(
      "add_account_site",
      """
        alter table account
          add column site text references site,
          add check ((role = 'clerk') = (site is not null))
        """,
    ),
    db.step(
      "create_movement",
      """
        create table movement (
          id bigserial primary key,
          item text not null references item,
          ref text not null,
          kind text not null,
          site text not null references site,
          quantity integer not null check (quantity >= 0),
          at timestamptz not null,
          sale text,
          to_site text references site,
          serves text,
          arrived_at timestamptz check (arrived_at >= at),
          constraint recorded_once unique (item, ref),
          foreign key (item, sale) references movement (item, ref) deferrable initially deferred,
          check ((kind = 'return') = (sale is not null)),
          check ((kind = 'transfer') = (to_site is not null)));
        create index movement_by_time on movement (item, at, ref);
        create index return_by_sale on movement (item, sale) where sale is not null
        """,
    ),
    db_rules.on_insert(
      "return_fits_its_sale",
      "movement",
      """
        new.sale is null or exists (
          select 1 from movement sold
          where sold.item = new.item and sold.ref = new.sale
            and sold.kind = 'sale' and sold.at <= new.at
            and sold.quantity >= (
              select sum(back.quantity) from movement back
              where back.item = new.item and back.sale = new.sale))
        """,
      message: "A return has to follow its sale, and can't take back more than is left of it.",
    ),
    db.step(
      "index_transfers_by_what_they_serve",
      """
        create index transfer_by_served on movement (item, serves) where serves is not null
        """,
    ),
    db.step(
      "index_journeys",
      """
        create index journey_by_lane on movement (site, to_site, arrived_at, at)
        where arrived_at is not null
        """,
    ),
    db.step(
      "create_replay",
      """
        create table replay (
          id bigserial primary key,
          item text not null references item,
          first_day date not null,
          last_day date not null,
          created_at timestamptz not null default now(),
          recommended text,
          findings jsonb not null,
          fingerprint bytea not null);
        create index replay_by_item on replay (item, id)
        """,
    ),
    db.step(
      "create_approval",
      """
        create table approval (
          replay_id bigint primary key references replay,
          item text not null references item,
          policy text not null,
          met_target boolean not null,
          approved_by bigint not null references account,
          approved_at timestamptz not null default now(),
          adoption jsonb not null);
        create index approval_by_item on approval (item, replay_id)
        """,
    ),
    // A return is checked just when it's added, so neither it nor its sale may change afterward.
    db_rules.on_update(
      "only_an_arrival_changes",
      "movement",
      """
        (new.item, new.ref, new.kind, new.site, new.quantity, new.at, new.sale, new.to_site, new.serves)
          is not distinct from
          (old.item, old.ref, old.kind, old.site, old.quantity, old.at, old.sale, old.to_site, old.serves)
        """,
    ),
    // The foreign key alone would let one transaction delete a sale and add a smaller one.
    db_rules.on_delete(
      "sale_outlasts_its_returns",
      "movement",
      "not exists (select 1 from movement back where back.item = old.item and back.sale = old.ref)",
    ),
    db.step(
      "index_movements_by_time_on_request",
      """
        create index concurrently if not exists movement_in_time_order on movement (item, at, ref)
        where at >= '1970-01-01T00:00:00Z'
        """,
    ),
    db.step("drop_movement_by_time", "drop index concurrently if exists movement_by_time")
      .ignorable(),
    db.step(
      "index_movements_by_ref",
      "create unique index concurrently if not exists movement_by_ref on movement (ref, item)",
    ),
    db.step(
      "begin_recorded_once_with_ref",
      """
        alter table movement drop constraint movement_item_sale_fkey, drop constraint recorded_once;
        alter table movement add constraint recorded_once unique using index movement_by_ref;
        alter table movement add constraint movement_item_sale_fkey
          foreign key (item, sale) references movement (item, ref) deferrable initially deferred not valid
        """,
    ).ignorable(),
    db.step(
      "validate_returns_sales",
      "alter table movement validate constraint movement_item_sale_fkey",
    ).ignorable(),
    // A rule is checked once for each different set of the values that it reads from `new`. The sum
    // has a rule of its own that leaves out the time, so that a batch adds up each sale's returns
    // once.
    db_rules.on_insert(
      "returns_are_within_their_sale",
      "movement",
      """
        new.sale is null or exists (
          select 1 from movement sold
          where sold.item = new.item and sold.ref = new.sale
            and sold.quantity >= (
              select sum(back.quantity) from movement back
              where back.item = new.item and back.sale = new.sale))
        """,
      message: misfit_return,
    ).ignorable(),
    db_rules.on_insert(
      "return_follows_its_sale",
      "movement",
      """
        new.sale is null or exists (
          select 1 from movement sold
          where sold.item = new.item and sold.ref = new.sale and sold.kind = 'sale' and sold.at <= new.at)
        """,
      message: misfit_return,
    ).ignorable(),
    db_rules.drop("return_fits_its_sale").ignorable(),
    // A task's sites aren't foreign keys, since a cancelled one outlasts them. `done` is stored so
    // that `state` can have indexes, and finished tasks don't slow the list as they pile up.
    db.step(
      "create_task",
      """
        create table task (
          id bigserial primary key,
          item text not null references item,
          replay_id bigint not null references approval,
          kind text not null generated always as (
            case when from_site is null then 'purchase' else 'transfer' end) stored,
          from_site text,
          to_site text not null,
          quantity bigint not null,
          sender_level bigint,
          done bigint not null default 0,
          is_ordered boolean not null default false,
          is_cancelled boolean not null default false,
          state text not null generated always as (
            case when done = quantity then 'done'
              when is_cancelled then 'cancelled'
              when is_ordered then 'ordered'
              else 'open' end) stored,
          constraint done_is_within_quantity check (done between 0 and quantity),
          check ((from_site is null) = (sender_level is null)),
          check (from_site is null or not is_ordered));
        create index unfinished_task on task (id) where state in ('open', 'ordered');
        create index task_by_state on task (state, id);
        create index task_by_item on task (item, state);
        create index task_by_sender on task (from_site, state);
        create index task_by_receiver on task (to_site, state)
        """,
    ),
    // The key is deferred, so that a task that doesn't exist is refused like any that doesn't fit.
    db.step(
      "add_movement_task",
      "alter table movement add column task bigint references task deferrable initially deferred",
    ),
    db.step(
      "index_movements_by_task",
      """
        create index concurrently if not exists movement_by_task on movement (task)
        where task is not null
        """,
    ),
    db_rules.always(
      "done_is_what_was_recorded",
      "task",
      "done = (select coalesce(sum(movement.quantity), 0) from movement where movement.task = task.id)",
    ),
    db_rules.on_update(
      "movement_keeps_its_task",
      "movement",
      "new.task is not distinct from old.task",
    ),
    // A transfer that was given another sender is replaced by one task, which a repeat finds.
    db.step("add_task_replaces", "alter table task add column replaces bigint references task")
      .ignorable(),
    db.step(
      "index_tasks_by_what_they_replace",
      """
        create unique index concurrently if not exists replaced_once on task (replaces)
        where replaces is not null
        """,
    ),
    // It's checked just when the task is added, since the earlier one's movements may be deleted.
    db_rules.on_insert(
      "replacement_is_what_was_left",
      "task",
      """
        new.replaces is null or exists (
          select 1 from task earlier
          where earlier.id = new.replaces and earlier.state = 'cancelled'
            and (earlier.item, earlier.replay_id, earlier.to_site, earlier.quantity - earlier.done)
              = (new.item, new.replay_id, new.to_site, new.quantity))
        """,
    ).ignorable(),
    // Statements and rules follow each of these links once for each of many rows. If most movements
    // had the same value, Postgres would expect every search to find them all, and read the whole
    // table each time. This has it expect one row, so that it always uses the link's index.
    db.step(
      "expect_links_to_differ",
      """
        alter table movement
          alter column serves set (n_distinct = -1),
          alter column sale set (n_distinct = -1),
          alter column task set (n_distinct = -1)
        """,
    ).ignorable(),
    // That setting waits for new statistics. An empty table is left without any, or Postgres would
    // plan as if it were to stay empty.
    db.step(
      "analyze_movement",
      "do $$ begin if exists (select 1 from movement) then analyze movement; end if; end $$",
    ).ignorable(),
    db.step(
      "index_journeys_by_hour",
      """
        create index concurrently if not exists journey_by_hour
        on movement (site, to_site, date_trunc('hour', arrived_at at time zone 'UTC')) include (arrived_at, at)
        where arrived_at is not null
        """,
    ),
    db.step("drop_journey_by_lane", "drop index concurrently if exists journey_by_lane")
      .ignorable(),
  ]
}
