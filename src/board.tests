// Planners and clerks work on tasks at random, beside a plain board. It's written from README.md,
// keeps no totals, and uses none of the code that it checks.
import json
import keys
import random { Rng }
import server/scenarios { Reply, TestClient, move_clock }
import ./model { Days, in_doubt, pick, site_codes, units_at }
import ./movement { Movement }
import ./names { Code }
import ./planning/adoption { Adoption }
import ./planning/network { Policy }
import ./replays { Findings }
import ./scene {
  add_clerk, admin, approve_anyway, entry, give_as, item_body, january, post_entries, record_all,
  record_arrival, server_keys, transfer, with_network,
}
import ./stock { Holding }

with scenarios, keys.Keys, keys.KeyChecks = server_keys()

const skus: List<Code> = ["PSU", "FAN"]

data Card {
  id: Int,
  item: Code,
  replay_id: Int,
  from: Code?,
  to: Code,
  quantity: Int,
  was_ordered: Bool = false,
  was_cancelled: Bool = false,
  given_as: Int? = none,  // The card that was made when it was given another sender.
}

type Board {
  cards: List<Card> = [],
  rows: List<Movement> = [],
  levels: Map<Text, Map<Text, Int>> = Map(),  // By item, and then by site.
}

fn Board.left(self, card: Card) -> Int {
  card.quantity - @rows.filter(row => row.task == card.id).sum(row => row.quantity)
}

fn Board.state(self, card: Card) -> Literal {
  if @left(card) == 0 { return "done" }
  if card.was_cancelled { return "cancelled" }
  if card.was_ordered { "ordered" } else { "open" }
}

fn Board.is_to_do(self, card: Card) -> Bool { @state(card) == "open" or @state(card) == "ordered" }

fn Board.holding(self, item: Str, site: Str) -> Holding {
  orders =
    @cards.filter(card => card.item == item and card.to == site and @state(card) == "ordered")
  Holding {
    site,
    units: units_at(site, @rows.filter(row => row.item == item)),
    on_order: orders.sum(card => @left(card)),
  }
}

fn Board.kept(self, item: Str, site: Str) -> Int {
  rows = @rows.filter(row => row.item == item)
  gone = rows.filter(row => row.site == site and row.kind is :sale | :transfer)
  now = Clock.now()
  rows
    .filter(row => row.to_site == site and row.serves is not none and now < row.at + 24h * 7)
    .filter(row => not gone.any(served => row.serves == served.ref))
    .sum(row => row.quantity)
}

fn Board.can_send(self, card: Card, from: Str) -> Int {
  ahead = @cards.filter(
    other => other.id < card.id
      and other.item == card.item
      and other.from == card.from
      and @state(other) == "open"
  )
  spare = @holding(card.item, from).units - @levels[card.item][from] - @kept(card.item, from)
  (spare - ahead.sum(other => @left(other))).clamp(0, @left(card))
}

// Whether the site could send these units after all its open transfers, once its orders had come,
// and still have its level and its customers' units. Nobody knows what a site that's below zero
// has.
fn Board.can_spare(self, item: Code, site: Code, units: Int) -> Bool {
  holding = @holding(item, site)
  open = @cards.filter(card => card.item == item and card.from == site and @state(card) == "open")
  remaining = holding.units + holding.on_order - open.sum(card => @left(card)) - units
  holding.units >= 0 and remaining >= @levels[item][site] + @kept(item, site)
}

// `site` is a clerk's, and none for a planner.
fn Card.is_seen_from(self, site: Code?) -> Bool { site is none or @from == site or @to == site }

fn Board.shown(self, card: Card, site: Code?) -> Text {
  var shown =
    json.object().put("id", card.id).put("item", card.item).put("replay_id", card.replay_id)
  shown = match card.from {
    some(from) => shown.put("kind", "transfer").put("from_site", from)
    none => shown.put("kind", "purchase")
  }

  shown = shown
    .put("to_site", card.to)
    .put("quantity", card.quantity)
    .put("done", card.quantity - @left(card))
    .put("state", @state(card))
  if card.from is some(from) and @state(card) == "open" and (site is none or site == from) {
    shown = shown.put("can_send", @can_send(card, from))
  }

  shown.finish()
}

fn Board.fits(self, sent: Movement) -> Bool {
  sent.task is none
    or @cards.any(
      card => sent.task == card.id
        and card.item == sent.item
        and @is_to_do(card)
        and sent.quantity <= @left(card)
        and if sent.kind == :transfer {
          card.from == sent.site and sent.to_site == card.to
        } else {
          card.from is none and card.to == sent.site
        }
    )
}

// ## What people do

fn Board.record(edit self, batch: [Movement]) {
  reply = post_entries(admin(), batch)
  var after = copy self
  for index, sent in batch {
    if after.rows.has(sent) { continue }
    if not after.fits(sent) {
      expect reply.text_at("code") == "task_does_not_fit"
      expect reply.text_at("field") == "movements[{index}]"
      return
    }

    after.rows.push(sent)
  }

  expect reply.int_at("added") == after.rows.size - @rows.size
  self = after
}

// If a transfer is in doubt, the reply has to name it, and its arrival is then recorded.
fn Board.is_refused_for_doubt(edit self, item: Code, reply: Reply) -> Bool {
  doubts = in_doubt(@rows.filter(row => row.item == item))
  ref = doubts.first() else return false
  expect reply.text_at("code") == "arrival_needed" and reply.text_at("field") == ref
  for edit row in @rows {
    if row.item != item or row.ref != ref { continue }
    record_arrival(item, ref, row.at + 1m)
    row.arrived_at = row.at + 1m
  }

  true
}

fn Board.approve(edit self, item: Code, policy: Policy) {
  replayed = Days { first: 1, last: 1 }.replay(item)
  replay_id = replayed.int_at("id")
  reply = approve_anyway(replay_id, policy.name)
  if @is_refused_for_doubt(item, reply) { return }
  holdings = site_codes.map(site => @holding(item, site))
  if holdings.any(holding => holding.units < 0) {
    expect reply.text_at("code") == "count_needed"
    return
  }

  trial = json.decode<Findings>(replayed.body).policies[Int(policy)]
  @levels[item] = Map.of(trial.sites, site => (copy site.site, Int(site.level)))
  for edit card in @cards {
    if card.item == item and not card.was_ordered { card.was_cancelled = true }
  }

  moves = json.decode<Adoption>(reply.body)
  var ends = Map.of(holdings, holding => (copy holding.site, holding.units + holding.on_order))
  expect moves.purchases.sum(move => move.quantity)
    == max(trial.stock_units - ends.values().sum(), 0)
  for (from, to, quantity) in moves.transfers.map(
    move => (some(Code(move.from_site)), Code(move.to_site), move.quantity)
  ) + moves.purchases.map(move => (none, Code(move.to_site), move.quantity)) {
    @cards.push(Card { id: @cards.size + 1, item, replay_id, from, to, quantity })
    if from is some(sender) { ends[sender] -= quantity }
    ends[to] += quantity
  }

  ends["warehouse"] -= moves.surplus_units
  expect ends == @levels[item]
}

fn Board.order(edit self, card: Card) {
  reply = admin().put("/tasks/{card.id}/order", "")
  if card.from is none and @is_to_do(card) {
    @cards[card.id - 1].was_ordered = true
    expect reply.body == @shown(@cards[card.id - 1], none)
  } else {
    expect reply.text_at("code") == "cannot_order"
  }
}

fn Board.cancel(edit self, card: Card) {
  expect admin().delete("/tasks/{card.id}").status() == 204
  @cards[card.id - 1].was_cancelled = true
}

fn Board.hand_over(edit self, card: Card, site: Code, reply: Reply) {
  if not @can_spare(card.item, site, @left(card)) {
    expect reply.text_at("code") == "cannot_spare"
    return
  }

  made = Card { ..card, id: @cards.size + 1, from: site, quantity: @left(card) }
  @cards[card.id - 1] = Card { ..card, was_cancelled: true, given_as: made.id }
  @cards.push(made)
  expect reply.body == @shown(made, none)
}

fn Board.give(edit self, card: Card, site: Code) {
  reply = give_as(admin(), card.id, site)
  if card.given_as is some(id) and @cards[id - 1].from == site {
    expect reply.body == @shown(@cards[id - 1], none)
  } else if card.from is some(from)
      and @state(card) == "open"
      and site != from
      and site != card.to {
    if not @is_refused_for_doubt(card.item, reply) { @hand_over(card, site, reply) }
  } else {
    expect reply.text_at("code") == "cannot_change_sender"
  }

  // No other task is cancelled, and no second one is made.
  expect admin().get("/tasks").json_at("items")
    == "[{@cards.filter(each => @is_to_do(each)).map(each => @shown(each, none)).join(",")}]"
}

// The site receives a unit at a time, so it's asked with one too few, and then with just enough.
fn Board.give_as_stock_comes_in(edit self, card: Card, site: Code, at: Moment) {
  for _ in 0..3 {
    @give(@cards[card.id - 1], site)
    if @cards[card.id - 1].was_cancelled or card.from is none { return }
    @record([
      Movement {
        item: card.item,
        ref: "G{@rows.size}-{at.seconds()}",
        kind: :receipt,
        site,
        quantity: 1,
        at,
      },
    ])
  }
}

// It's usually one that's still to do.
fn Board.any_card(self, edit rng: Rng) -> Card? {
  rng.choice(@cards.filter(card => @is_to_do(card) or rng.below(8) == 0))
}

// It's usually just what the card asks for. Every transfer has an arrival, so none is in doubt.
fn any_work(edit rng: Rng, card: Card, ref: Code, at: Moment) -> Movement {
  made = Movement {
    item: card.item,
    ref,
    kind: :receipt,
    site: card.to,
    quantity: 1 + rng.below(2),
    at,
    task: card.id,
  }

  to = if rng.below(10) == 0 { pick(edit rng, site_codes) } else { copy card.to }
  from = if rng.below(10) == 0 { some(pick(edit rng, site_codes)) } else { copy card.from }
  if from is some(site) and site != to {
    Movement { ..made, kind: :transfer, site, to_site: to, arrived_at: at }
  } else {
    Movement { ..made, site: to }
  }
}

// Parts come to the site for one of a few references, up to 8 days ago. The sender is restocked.
fn Board.send_for_customer(edit self, edit rng: Rng, item: Code, to: Code, ref: Code) {
  at = Clock.now() - pick(edit rng, [0h, 24h, 24h * 6, 24h * 7 - 1h, 24h * 7, 24h * 8])
  site = pick(edit rng, site_codes.filter(other => other != to))
  got = Movement { item, ref: "{ref}-in", kind: :receipt, site, quantity: 1 + rng.below(3), at }
  serves: Code = "for{rng.below(6)}"
  @record([got, Movement { ..got, ref, kind: :transfer, to_site: to, serves, arrived_at: at }])
}

// Records something that a transfer serves. It's usually a sale or a transfer where that one went.
fn Board.record_what_is_served(edit self, edit rng: Rng, at: Moment) {
  waiting = @rows.filter(
    row => row.serves is not none
      and not @rows.any(other => other.item == row.item and row.serves == other.ref)
  )
  leg = rng.choice(waiting) else return
  (some(ref), some(to)) =
    (leg.serves, leg.to_site) else panic("it's a transfer that serves something")
  site = pick(edit rng, [to, to, pick(edit rng, site_codes)])
  made = Movement { item: leg.item, ref, kind: :receipt, site, quantity: 1, at }
  onward = pick(edit rng, site_codes.filter(other => other != site))
  @record([
    match rng.below(5) {
      0 => made
      1 | 2 if site != "warehouse" => Movement { ..made, kind: :sale }
      else => Movement { ..made, kind: :transfer, to_site: onward, arrived_at: at }
    },
  ])
}

// Records a batch that's mostly work on this card. It may have a repeat, or work on another card.
fn Board.work_on(edit self, edit rng: Rng, card: Card, step: Int, at: Moment) {
  choices = [
    any_work(edit rng, card, "A{step}", at),
    any_work(edit rng, card, "B{step}", at),
    any_work(edit rng, @any_card(edit rng) else card, "C{step}", at),
    pick(edit rng, @rows),
  ]
  @record(List.filled_by(1 + rng.below(3), _ => pick(edit rng, choices)))
}

fn Board.delete_work(edit self, edit rng: Rng) {
  row = rng.choice(@rows.filter(each => each.task is not none)) else return
  expect admin().delete("/items/{row.item}/movements/{row.ref}").status() == 204
  @rows = @rows.filter(other => other != row)
}

fn Board.count(edit self, edit rng: Rng, item: Code, site: Code, step: Int, at: Moment) {
  @record([Movement { item, ref: "C{step}", kind: :count, site, quantity: rng.below(9), at }])
}

// The site is counted just as a van leaves for it.
fn Board.put_in_doubt(edit self, edit rng: Rng, item: Code, site: Code, step: Int, at: Moment) {
  counted = entry(:count, "C{step}", site, at, quantity: 1 + rng.below(8))
  from = pick(edit rng, site_codes.filter(other => other != site))
  @record([Movement { ..counted, item }, Movement { ..transfer("V{step}", from, site, at), item }])
}

// Asks again for a task that was given away. Half the time, it's for the same site as before.
fn Board.give_again(edit self, edit rng: Rng, site: Code) {
  given = rng.choice(@cards.filter(each => each.given_as is not none)) else return
  sender = @cards.first_where(each => given.given_as == each.id)?.from else panic("it has one")
  @give(given, pick(edit rng, [sender, site]))
}

// ## Random steps

// `weight` is how likely it is, beside the others.
table Action             | weight: Size {
  approve                | 2
  order                  | 3
  cancel                 | 1
  work_on                | 4
  delete_work            | 1
  count                  | 1
  put_in_doubt           | 1
  give                   | 1
  give_as_stock_comes_in | 2
  give_again             | 1
  send_for_customer      | 2
  record_what_is_served  | 1
  let_time_pass          | 1
}

fn any_action(edit rng: Rng) -> Action {
  pick(edit rng, Action.all.flat_map(action => List.filled(action.weight, action)))
}

fn Board.take_a_step(edit self, edit rng: Rng, step: Int) {
  (item, site, at) = (pick(edit rng, skus), pick(edit rng, site_codes), january(2) + 1h * step)
  card = @any_card(edit rng) else return @approve(item, pick(edit rng, Policy.all))
  match any_action(edit rng) {
    :approve => @approve(item, pick(edit rng, Policy.all))
    :order => @order(card)
    :cancel => @cancel(card)
    :work_on => @work_on(edit rng, card, step, at)
    :delete_work => @delete_work(edit rng)
    :count => @count(edit rng, item, site, step, at)
    :put_in_doubt => @put_in_doubt(edit rng, item, site, step, at)
    :give => @give(card, site)
    :give_as_stock_comes_in => @give_as_stock_comes_in(card, site, at)
    :give_again => @give_again(edit rng, site)
    :send_for_customer => @send_for_customer(edit rng, card.item, card.from else site, "K{step}")
    :record_what_is_served => @record_what_is_served(edit rng, at)
    :let_time_pass => move_clock(pick(edit rng, [1h, 24h]))
  }
}

// Reads a filtered list, and one task, as a clerk at `site` or as a planner.
fn Board.check_views(self, edit rng: Rng, site: Code?, client: TestClient) {
  (item, other) = (pick(edit rng, skus), pick(edit rng, site_codes))
  state = pick(edit rng, ["open", "ordered", "done", "cancelled"])
  seen = @cards.filter(card => card.is_seen_from(site))
  to_do = seen.filter(card => @is_to_do(card))
  (query, expected) = match rng.below(5) {
    0 => ("state={state}", seen.filter(card => @state(card) == state))
    1 => ("item={item}", to_do.filter(card => card.item == item))
    2 => ("from_site={other}", to_do.filter(card => card.from == other))
    3 => ("to_site={other}", to_do.filter(card => card.to == other))
    else => ("", to_do)
  }

  expect client.get("/tasks?{query}").json_at("items")
    == "[{expected.map(card => @shown(card, site)).join(",")}]"

  card = @any_card(edit rng) else return
  reply = client.get("/tasks/{card.id}")
  expect if card.is_seen_from(site) {
    reply.body == @shown(card, site)
  } else {
    reply.status() == 404
  }
}

test "tasks, what can go and what's on order are a plain board's, for every caller" (seed: u64) {
  set_time_limit(120s)
  var rng = random.new(seed), board = Board {}
  with_network(() => {
    expect admin().put("/items/FAN", item_body()).status() == 200
    clerks = site_codes.map(site => add_clerk(site))
    for item in skus {
      for site in site_codes {
        counted = Movement {
          ..entry(:count, "C-{site}", site, january(1), rng.below(7) * rng.below(2)),
          item,
        }

        board.rows.push(counted)
        if site != "warehouse" {
          board.rows.push(Movement {
            ..counted,
            ref: "S-{site}",
            kind: :sale,
            quantity: 1 + rng.below(3),
          })
        }
      }
    }

    record_all(board.rows)
    for step in 0..86 {
      board.take_a_step(edit rng, step)
      board.check_views(edit rng, none, admin())
      turn = rng.below(site_codes.size)
      board.check_views(edit rng, site_codes[turn], clerks[turn])

      item = pick(edit rng, skus)
      expect admin().get("/items/{item}/stock").json_at("sites")
        == json.encode(site_codes.map(site => board.holding(item, site)))
    }
  })
}
