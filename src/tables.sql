-- The tables as they are today, for reading. The server never runs this: it runs the steps in
-- database.stet, and database.tests checks that those end in just these columns, constraints,
-- indexes and rules.
--
-- A rule is a check that the database makes before each commit. Its SQL is in the step of that name.

-- The warehouse and the branches. A step adds the warehouse.
create table site (
  code text primary key,
  name text not null,
  hub text not null references site,  -- A hub is its own, and so is the warehouse.
  minutes_from_warehouse integer not null,
  minutes_from_hub integer not null,
  check ((code = 'warehouse') = (hub = 'warehouse')));

create index site_by_hub on site (hub);

-- Rule hub_is_a_hub: a site's hub has no other hub.

-- A step adds account 1, which ADMIN_TOKEN signs in as.
create table account (
  id bigserial primary key,
  name text not null unique,
  role text not null,  -- clerk, planner or admin
  token_hash bytea unique,
  site text references site,
  check ((role = 'clerk') = (site is not null)));

create table item (
  sku text primary key,
  name text not null,
  unit_cost numeric(9, 2) not null,
  supplier_days integer not null,
  target_percent numeric(5, 2) not null,
  promised_minutes integer not null,
  patience_minutes integer not null,
  check (promised_minutes <= patience_minutes));

create table replay (
  id bigserial primary key,
  item text not null references item,
  first_day date not null,
  last_day date not null,
  created_at timestamptz not null default now(),
  recommended text,
  findings jsonb not null,  -- replays.Findings
  fingerprint bytea not null);  -- A hash of what was replayed, to tell when it's out of date.

create index replay_by_item on replay (item, id);

-- An item's policy is that of its latest replay to be approved.
create table approval (
  replay_id bigint primary key references replay,
  item text not null references item,
  policy text not null,
  met_target boolean not null,
  approved_by bigint not null references account,
  approved_at timestamptz not null default now(),
  adoption jsonb not null);  -- adoption.Adoption

create index approval_by_item on approval (item, replay_id);

-- Its sites aren't foreign keys, since a cancelled task outlasts them.
create table task (
  id bigserial primary key,
  item text not null references item,
  replay_id bigint not null references approval,
  kind text not null generated always as (
    case when from_site is null then 'purchase' else 'transfer' end) stored,
  from_site text,
  to_site text not null,
  quantity bigint not null,
  sender_level bigint,  -- What the approval has the sender keep.
  done bigint not null default 0,
  is_ordered boolean not null default false,
  is_cancelled boolean not null default false,
  state text not null generated always as (
    case when done = quantity then 'done'
      when is_cancelled then 'cancelled'
      when is_ordered then 'ordered'
      else 'open' end) stored,
  replaces bigint references task,  -- The transfer that was given to this one's sender.
  constraint done_is_within_quantity check (done between 0 and quantity),
  check ((from_site is null) = (sender_level is null)),
  check (from_site is null or not is_ordered));

create index unfinished_task on task (id) where state in ('open', 'ordered');
create index task_by_state on task (state, id);
create index task_by_item on task (item, state);
create index task_by_sender on task (from_site, state);
create index task_by_receiver on task (to_site, state);
create unique index replaced_once on task (replaces) where replaces is not null;

-- Rule done_is_what_was_recorded: `done` is the units of the movements that name the task.
-- Rule replacement_is_what_was_left: a task that replaces another is added for just what was left of
--   it, with the same item, replay and receiver, and that other is cancelled.

create table movement (
  id bigserial primary key,  -- In the order of recording.
  item text not null references item,
  ref text not null,
  kind text not null,  -- sale, return, transfer, receipt or count
  site text not null references site,  -- For a transfer, the site that sent it.
  quantity integer not null check (quantity >= 0),
  at timestamptz not null,
  sale text,  -- The reference of a return's sale.
  to_site text references site,
  serves text,  -- The reference that a transfer is for, which needn't be recorded.
  arrived_at timestamptz check (arrived_at >= at),
  task bigint references task deferrable initially deferred,
  constraint recorded_once unique (ref, item),
  foreign key (item, sale) references movement (item, ref) deferrable initially deferred,
  check ((kind = 'return') = (sale is not null)),
  check ((kind = 'transfer') = (to_site is not null)));

-- Each index that begins with the item is partial. `by_time` in database.stet says why.
create index movement_in_time_order on movement (item, at, ref) where at >= '1970-01-01T00:00:00Z';
create index return_by_sale on movement (item, sale) where sale is not null;
create index transfer_by_served on movement (item, serves) where serves is not null;
create index movement_by_task on movement (task) where task is not null;
create index journey_by_hour
  on movement (site, to_site, date_trunc('hour', arrived_at at time zone 'UTC')) include (arrived_at, at)
  where arrived_at is not null;

-- This has Postgres follow each link by its index, however many movements share a value.
alter table movement
  alter column serves set (n_distinct = -1),
  alter column sale set (n_distinct = -1),
  alter column task set (n_distinct = -1);

-- Rule return_follows_its_sale: a return is added for a sale, and is no earlier than it.
-- Rule returns_are_within_their_sale: a return is added only if the sale's returns then add up to no
--   more than was sold.
-- Rule sale_outlasts_its_returns: a sale isn't deleted while it has a return.
-- Rule only_an_arrival_changes: an update leaves what staff recorded as it was, apart from `arrived_at`.
-- Rule movement_keeps_its_task: an update leaves `task` as it was.
