// Clerks record and correct movements at random, beside a plain list. Each reply has to be exactly
// the list's, which asks only three questions about other sites: README.md's three.
import json
import keys
import random { Rng }
import server/scenarios { TestClient }
import ./model { any_time, pick }
import ./movement { Kind, Movement }
import ./names { Code }
import ./scene {
  add_clerk, admin, entry, item_body, january, post_entries, return_of, server_keys, with_network,
}

with scenarios, keys.Keys, keys.KeyChecks = server_keys()

type Ledger { rows: List<Movement> = [] }

fn Ledger.is_taken(self, ref: Str) -> Bool { @rows.any(row => row.ref == ref) }
fn Ledger.has_return(self, ref: Str) -> Bool { @rows.any(row => row.sale == ref) }

fn is_return_of(sale: Movement, row: Movement) -> Bool {
  row.item == sale.item and row.sale == sale.ref
}

fn do_returns_fit(rows: [Movement]) -> Bool {
  rows.all(
    back => back.sale is none
      or rows.any(
        sale => sale.kind == :sale
          and is_return_of(sale, back)
          and sale.at <= back.at
          and rows.filter(row => is_return_of(sale, row)).sum(row => row.quantity) <= sale.quantity
      )
  )
}

// Adds the rest of the batch, and then its returns one at a time.
fn Ledger.first_misfit(self, batch: [Movement]) -> Size? {
  var rows = @rows + batch.filter(sent => sent.sale is none)
  for index, sent in batch {
    rows.push_unique(sent)
    if not do_returns_fit(rows) { return index }
  }

  none
}

fn is_at(site: Str, row: Movement) -> Bool { row.site == site or row.to_site == site }

fn Ledger.find(self, site: Str, ref: Str) -> Size? {
  @rows.find_where(row => row.ref == ref and is_at(site, row))
}

// A status and a body.
type Answer = (Int, Text)

fn refusal(status: Int, words: Str) -> Answer {
  (status, json.object().put("error", words).finish())
}

fn not_found() -> Answer { refusal(404, "it wasn't found") }

fn conflict_at(index: Size, code: Str, words: Str) -> Answer {
  body = json.object().put("error", "movements[{index}]: {words}").put("code", code)
  (409, body.put("field", "movements[{index}]").finish())
}

fn misfit_at(index: Size) -> Answer {
  conflict_at(
    index,
    "return_does_not_fit",
    "A return has to follow its sale, and can't take back more than is left of it.",
  )
}

fn Ledger.record(edit self, site: Str, batch: [Movement]) -> Answer {
  if batch.find_where(sent => sent.site != site) is some(index) {
    body = json.object().put("error", "movements[{index}]: That's another site's movement.")
    return (403, body.put("field", "movements[{index}]").finish())
  }

  var after = copy self
  for index, sent in batch {
    if not after.is_taken(sent.ref) { after.rows.push(sent) }
    if after.find(site, sent.ref) is some(at) {
      stored = after.rows[at]
      if sent == stored or sent == Movement { ..stored, arrived_at: none } { continue }
    }

    return conflict_at(index, "ref_taken", "Another of the item's movements has that reference.")
  }

  if @first_misfit(batch) is some(index) { return misfit_at(index) }
  added = after.rows.size - @rows.size
  self = after
  (200, json.object().put("added", added).put("repeated", batch.size - added).finish())
}

fn Ledger.delete(edit self, site: Str, ref: Str) -> Answer {
  at = @find(site, ref) else return not_found()
  if @rows[at].site != site { return refusal(403, "That's another site's movement.") }
  if @has_return(ref) {
    words = "The sale's returns must be deleted first, which a planner can do."
    return (409, json.object().put("error", words).put("code", "has_returns").finish())
  }

  @rows.remove(at)
  (204, "")
}

fn Ledger.arrive(edit self, site: Str, ref: Str, arrival: Moment) -> Answer {
  edit row = @rows[@find(site, ref) else return not_found()]
  if row.kind != :transfer {
    return refusal(400, "Only a transfer has `serves` or `arrived_at`.")
  }

  if arrival < row.at {
    return refusal(400, "`arrived_at` has to be between `at` and now.")
  }

  row.arrived_at = arrival
  (200, json.encode(row))
}

fn Ledger.show(self, site: Str, ref: Str) -> Answer {
  (200, json.encode(@rows[@find(site, ref) else return not_found()]))
}

const branches: List<Code> = ["leeds", "truro", "york"]
const kinds: List<Kind> = [:sale, :sale, :customer_return, :customer_return, :transfer, :count]

fn any_ref(edit rng: Rng) -> Code { "M{rng.below(12)}" }

// It's usually a new movement at the clerk's site, and sometimes one that anyone has recorded. A
// transfer is the likeliest to be another site's.
fn any_movement(edit rng: Rng, own: Code, ledger: Ledger) -> Movement {
  if rng.below(5) == 0 and rng.choice(ledger.rows) is some(row) {
    return if rng.below(2) == 0 { copy row } else { Movement { ..row, arrived_at: none } }
  }

  kind = pick(edit rng, kinds)
  is_anywhere = rng.below(if kind == :transfer { 3 } else { 8 }) == 0
  site = if is_anywhere { pick(edit rng, branches) } else { copy own }
  Movement {
    item: "PSU",
    ref: any_ref(edit rng),
    kind,
    site,
    quantity: 1 + rng.below(if kind == :sale { 4 } else { 2 }),
    at: any_time(edit rng),
    sale: if kind == :customer_return { any_ref(edit rng) } else { none },
    to_site: if kind == :transfer {
      pick(edit rng, branches.filter(other => other != site))
    } else {
      none
    },
    serves: if kind == :transfer { any_ref(edit rng) } else { none },
  }
}

fn take_a_step(edit rng: Rng, edit ledger: Ledger, site: Code, clerk: TestClient) {
  ref = any_ref(edit rng)
  path = "/items/PSU/movements/{ref}"
  (reply, expected) = match rng.below(10) {
    0 => (clerk.get(path), ledger.show(site, ref))
    1 => {
      arrival = any_time(edit rng)
      body = json.object().put("arrived_at", "{arrival}").finish()
      (clerk.put("{path}/arrival", body), ledger.arrive(site, ref, arrival))
    }
    2 | 3 | 4 => (clerk.delete(path), ledger.delete(site, ref))
    else => {
      batch = List.filled_by(1 + rng.below(4) / 3, _ => any_movement(edit rng, site, ledger))
      (post_entries(clerk, batch), ledger.record(site, batch))
    }
  }

  expect (reply.status(), copy reply.body) == expected
}

fn listed_for(client: TestClient) -> List<Movement> {
  json.decode<List<Movement>>(client.get("/items/PSU/movements").json_at("items"))
}

test "every reply to a clerk is a plain list's" (seed: u64) {
  set_time_limit(120s)
  var rng = random.new(seed), ledger = Ledger {}
  with_network(() => {
    clerks = branches.map(site => add_clerk(site))
    for _ in 0..80 {
      turn = rng.below(branches.size)
      take_a_step(edit rng, edit ledger, branches[turn], clerks[turn])
    }

    rows = ledger.rows.sorted_by(row => (row.at, row.ref[..]))
    expect listed_for(admin()) == rows
    for turn, site in branches {
      expect listed_for(clerks[turn]) == rows.filter(row => is_at(site, row))
    }
  })
}

// Most of the returns name one of the three sales, and the rest a receipt, a return or nothing.
fn any_sales_and_returns(edit rng: Rng, item: Code) -> List<Movement> {
  List.filled_by(12, number => {
    (ref, site, day) = (Code("M{number}"), pick(edit rng, branches), 1 + rng.below(2))
    sale: Code = "M{rng.below(if rng.below(6) == 0 { 14 } else { 3 })}"
    made = match number {
      0..=2 => entry(:sale, ref, site, january(day), quantity: 1 + rng.below(6))
      3 => entry(:receipt, ref, site, january(day), quantity: 9)
      else => return_of(sale, ref, site, january(day + rng.below(3)), quantity: 1 + rng.below(2))
    }

    Movement { ..made, item }
  })
}

// The two items have the same references. A batch is drawn from a few movements, so it has repeats
// of stored ones and of its own. Staff drop the return that's named, and send the rest again.
test "a batch is refused for its first return that doesn't fit, until none is left" (seed: u64) {
  set_time_limit(120s)
  var rng = random.new(seed), ledger = Ledger {}
  choices = any_sales_and_returns(edit rng, "PSU") + any_sales_and_returns(edit rng, "FAN")
  with_network(() => {
    expect admin().put("/items/FAN", item_body()).status() == 200
    for _ in 0..4 {
      var batch = List.filled_by(1 + rng.below(24), _ => pick(edit rng, choices))
      while ledger.first_misfit(batch) is some(index) {
        refused = post_entries(admin(), batch)
        expect (refused.status(), copy refused.body) == misfit_at(index)
        batch.remove(index)
      }

      stored = ledger.rows.size
      for sent in batch { ledger.rows.push_unique(sent) }
      expect post_entries(admin(), batch).int_at("added") == ledger.rows.size - stored
    }
  })
}
