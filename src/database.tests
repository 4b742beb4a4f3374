import error
import json
import keys
import sql { Statement }
import server/scenarios
import server/test_db
import ./history { Dates }
import ./main
import ./names { Name }
import ./scene {
  admin, entry, give_as, january, post_entries, replay_january, server_keys, with_network,
  with_server,
}

with scenarios, keys.Keys, keys.KeyChecks = server_keys()

// ## tables.sql

const described_tables: Sql = embed "tables.sql"

// A line for each column, constraint and index, apart from the library's own tables.
fn definitions() -> List<Text> {
  rows = test_db.rows("""
    with ours as (
      select oid, relname from pg_class
      where relnamespace = 'public'::regnamespace and relkind = 'r' and not starts_with(relname, 'st_'))
    select concat_ws(' ', relname, attname, format_type(atttypid, atttypmod), attnotnull, attgenerated,
      pg_get_expr(adbin, adrelid), attoptions)
    from ours join pg_attribute on attrelid = ours.oid and attnum > 0 and not attisdropped
      left join pg_attrdef on adrelid = attrelid and adnum = attnum
    union all
    select concat_ws(' ', relname, conname, pg_get_constraintdef(pg_constraint.oid))
    from ours join pg_constraint on conrelid = ours.oid and contype in ('c', 'f', 'p', 'u', 'x')
    union all
    select pg_get_indexdef(indexrelid) from ours join pg_index on indrelid = ours.oid
    """)
  rows.map(row => row[0] else panic("it has a definition"))
}

test "tables.sql has just the columns, constraints and indexes that the steps end in" {
  var real = List<Text>(), described = List<Text>()
  with_server(() => real = definitions())
  test_db.run(
    main.main,
    [],
    autostart: false,
    existing: [described_tables],
    () => described = definitions(),
  )

  expect not real.is_empty()
  expect real.filter(line => not described.has(line)) == []
  expect described.filter(line => not real.has(line)) == []
}

// The library makes a function for each rule, and names it after the rule.
test "tables.sql names just the rules that are in force" {
  described = described_tables.with_placeholders()
    .lines()
    .filter_map(line => copy (try line.strip_prefix("-- Rule ")).cut(':').0)
  with_server(() => {
    functions =
      test_db.rows("select proname::text from pg_proc where starts_with(proname, 'st_rule_')")
    expect Set.of(functions.filter_map(row => row[0]))
      == Set.of(described.map(name => "st_rule_{name}"))
  })
}

// ## What the database refuses
// No route sends these statements. They show that the database would refuse one that did.

// Runs the statements in one transaction, and says why it was refused if it was.
fn refusal_of(statements: [Statement]) -> error.Cause? {
  with db.Pool = db.new_pool(), db.Db = test_db.of_scene() {
    db.transaction(tx => for statement in statements { tx.execute(statement) }) catch e {
      return e.cause
    }

    none
  }
}

fn new_row(ref: Str, kind: Str, quantity: Int, sale: Str? = none) -> Statement {
  """
    insert into movement (item, ref, kind, site, quantity, at, sale)
    values ('PSU', {ref}, {kind}, 'york', {quantity}, '2026-01-05T00:00:00Z', {sale})
    """
}

test "no statement records a reference twice, or leaves more returned than was sold" {
  with_network(() => {
    expect refusal_of([new_row("S", "sale", 3), new_row("R", "return", 2, sale: "S")]) is none

    expect refusal_of([new_row("S", "sale", 3)]) == :duplicate("recorded_once")
    expect refusal_of([new_row("R2", "return", 2, sale: "S")]) == :rejected
    expect refusal_of([new_row("R2", "return", 1, sale: "X")])
      == :foreign_key("movement_item_sale_fkey")
    expect refusal_of(["update movement set quantity = 1 where ref = 'S'"]) == :rejected
    expect refusal_of(["update movement set quantity = 4 where ref = 'R'"]) == :rejected
    expect refusal_of(["delete from movement where ref = 'S'", new_row("S", "sale", 1)])
      == :rejected

    expect refusal_of(["delete from movement"]) is none
  })
}

fn new_approval(replay_id: Int, policy: Str) -> Statement {
  """
    insert into approval (replay_id, item, policy, met_target, approved_by, adoption)
    values ({replay_id}, 'PSU', {policy}, true, 1, 'null')
    """
}

test "no statement approves a replay twice" {
  with_network(() => {
    id = replay_january().int_at("id")
    expect refusal_of([new_approval(id, "local")]) is none
    expect refusal_of([new_approval(id, "central")]) == :duplicate("approval_pkey")
  })
}

fn new_receipt(ref: Str, quantity: Int) -> Statement {
  """
    insert into movement (item, ref, kind, site, quantity, at, task)
    values ('PSU', {ref}, 'receipt', 'york', {quantity}, '2026-01-05T00:00:00Z', 1)
    """
}

test "no statement records more against a task than its quantity, or leaves its `done` wrong" {
  with_network(() => {
    id = replay_january().int_at("id")
    expect refusal_of([
      new_approval(id, "local"),
      "insert into task (item, replay_id, to_site, quantity, done) values ('PSU', {id}, 'york', 3, 2)",
      new_receipt("G", 2),
    ]) is none

    expect refusal_of([new_receipt("G2", 2), "update task set done = 4"])
      == :constraint("done_is_within_quantity")
    expect refusal_of([new_receipt("G2", 2)]) == :rejected
    expect refusal_of(["delete from movement"]) == :rejected
    expect refusal_of(["update movement set task = null", "update task set done = 0"]) == :rejected
  })
}

fn new_replacement(quantity: Int, to_site: Str = "york") -> Statement {
  """
    insert into task (item, replay_id, from_site, sender_level, to_site, quantity, replaces)
    values ('PSU', 1, 'warehouse', 0, {to_site}, {quantity}, 1)
    """
}

test "no statement replaces a task twice, or with anything but what was left of it" {
  with_network(() => {
    expect refusal_of([
      new_approval(replay_january().int_at("id"), "local"),
      """
        insert into task (item, replay_id, from_site, sender_level, to_site, quantity, done)
        values ('PSU', 1, 'leeds', 0, 'york', 3, 1)
        """,
      """
        insert into movement (item, ref, kind, site, to_site, quantity, at, task)
        values ('PSU', 'T', 'transfer', 'leeds', 'york', 1, '2026-01-05T00:00:00Z', 1)
        """,
    ]) is none

    expect refusal_of([new_replacement(2)]) == :rejected
    expect refusal_of(["update task set is_cancelled = true"]) is none
    for wrong in [new_replacement(1), new_replacement(3), new_replacement(2, "bristol")] {
      expect refusal_of([wrong]) == :rejected
    }

    expect refusal_of([new_replacement(2)]) is none
    expect refusal_of([new_replacement(2)]) == :duplicate("replaced_once")
  })
}

// ## What it can hold

test "a name or a day that Postgres can't hold is refused, and the reply says which" {
  with_network(() => {
    unnamed = admin().put("/branches/hull", `{"name":"a\u0000b","minutes_from_warehouse":9}`)
    expect unnamed.status() == 400 and unnamed.text_at("field") == "name"

    undated = admin()
      .post("/items/PSU/replays", `{"period":{"first_day":"0000-01-01","last_day":"2026-01-31"}}`)
    expect undated.status() == 400 and undated.text_at("field") == "period"
  })
}

test "each name and period that its type allows is stored as it was sent" (
  name: Name,
  dates: Dates,
) {
  with_network(() => {
    branch = json.object().put("name", name).put("minutes_from_warehouse", 9).finish()
    expect admin().put("/branches/hull", branch).text_at("name") == name

    replayed = admin().post("/items/PSU/replays", `{"period":` + json.encode(dates) + "}")
    expect replayed.json_at("period") == json.encode(dates)
  })
}

// ## Data that earlier builds wrote

// The steps that had run before the first one whose SQL has these words.
fn steps_before(words: Str) -> List<db.Step> {
  first = Migrations.steps.find_where(step => step.statement().with_placeholders().contains(words))
    else panic("a step has those words")
  copy Migrations.steps[..first]
}

const rows_before_tasks: Sql = """
  insert into item values ('PSU', 'Power supply', 120, 5, 95, 240, 4320);
  insert into movement (item, ref, kind, site, quantity, at)
  values ('PSU', 'G', 'receipt', 'warehouse', 1, '2026-01-01T12:00:00Z');
  insert into replay (item, first_day, last_day, findings, fingerprint)
  values ('PSU', '2026-01-01', '2026-01-31', 'null', '');
  insert into approval (replay_id, item, policy, met_target, approved_by, adoption)
  values (1, 'PSU', 'central', true, 1, jsonb_build_object(
    'transfers', jsonb_build_array(),
    'purchases', jsonb_build_array(jsonb_build_object('to_site', 'warehouse', 'quantity', 1)),
    'surplus_units', 0, 'surplus_value', 0))
  """

test "an approval from before there were tasks has none, and a stored movement can be repeated" {
  test_db.run(main.main, steps_before("create table task"), inserts: [rows_before_tasks], () => {
    expect admin().get("/items/PSU/policy").int_at("purchases.size") == 1
    expect admin().get("/tasks").json_at("items") == "[]"
    expect admin().get("/items/PSU/stock").json_at("sites")
      == `[{"site":"warehouse","units":1,"on_order":0}]`
    expect post_entries(admin(), [entry(:receipt, "G", "warehouse", january(1))]).int_at("repeated")
      == 1
  })
}

// It has the warehouse keep 1.
const findings_before_senders: Str = `{"requests":0,"requested_units":0,"terms":{"unit_cost":120,"supplier_days":5,"target_percent":95,"promised_minutes":240,"patience_minutes":4320},"policies":[{"policy":"central","met_target":true,"stock_units":1,"stock_value":120,"service":{},"sites":[{"site":"warehouse","level":1,"supplied_from":"warehouse","travel_minutes":0,"service":{}}]}]}`

test "a transfer from before senders could change can be given another" {
  test_db.run(
    main.main,
    steps_before("alter table task add column replaces"),
    inserts: [
      rows_before_tasks,
      "update replay set findings = {findings_before_senders}::text::jsonb",
      """
        insert into task (item, replay_id, from_site, sender_level, to_site, quantity)
        values ('PSU', 1, 'leeds', 0, 'york', 3)
        """,
    ],
    () => {
      expect post_entries(admin(), [entry(:receipt, "G2", "warehouse", january(1), 2)]).status()
        == 200
      expect give_as(admin(), 1, "warehouse").text_at("code") == "cannot_spare"
      expect post_entries(admin(), [entry(:receipt, "G3", "warehouse", january(1))]).status() == 200
      expect give_as(admin(), 1, "warehouse").body
        == `{"id":2,"item":"PSU","replay_id":1,"kind":"transfer","from_site":"warehouse","to_site":"york","quantity":3,"done":0,"state":"open","can_send":3}`
    },
  )
}
