// One of an approval's moves, which staff follow until it's done.
import json { Json }
import sql { Row }

pub type Kind = transfer | purchase
pub Kind is Row

pub type State = open | ordered | done | cancelled
pub State is Json
pub State is Row

pub data Task is Json, Row {
  id: Int,
  item: Text,
  replay_id: Int,
  kind: Kind,
  from_site: Text?,  // A purchase has none.
  to_site: Text,
  quantity: Size,
  done: Size,  // The units of the movements that name it.
  state: State,
} where done <= quantity

pub fn Task.is_unfinished(self) -> Bool { @state is :open | :ordered }

pub fn Task.left(self) -> Size { @quantity - @done }

// Returns the units that the site would take over as its sender, or none if it can't.
pub fn Task.units_to_give(self, site: Str) -> Size? {
  claim (result is not none)
    == (@kind == :transfer and @state == :open and @from_site != site and @to_site != site)

  // Between the two senders, the receiver gets just what was planned.
  claim if result is some(units) { @done + units == @quantity }

  if @kind != :transfer or @state != :open or @from_site == site or @to_site == site { return none }
  @left()
}

// What a new movement does toward the task that it names. A receipt has no `from_site`.
pub data Work { task: Int, item: Text, from_site: Text?, to_site: Text, units: Size }

spec fn units_for(id: Int, batch: [Work?]) -> Int {
  batch.sum(entry => if entry is some(work) and work.task == id { work.units } else { 0 })
}

// Whether the entry at this place fits, after the batch's earlier ones.
spec fn fits(tasks: Map<Int, Task>, batch: [Work?], at: Int) -> Bool {
  some(some(work)) = batch.get(at) else return true
  task = tasks.get(work.task) else return false
  (task.state == :open or task.state == :ordered)
    and task.item == work.item
    and task.from_site == work.from_site
    and task.to_site == work.to_site
    and task.done + units_for(work.task, batch[..at]) + work.units <= task.quantity
}

// Returns the place of the first work that doesn't fit its task. A movement that names no task, or
// is a repeat, has none in its place.
pub fn first_misfit(tasks: Map<Int, Task>, batch: [Work?]) -> Size? {
  claim every at in 0..(result else batch.size) { fits(tasks, batch, at) }
  claim if result is some(at) { not fits(tasks, batch, at) }

  // A batch that's accepted takes no task past its quantity.
  claim if result is none {
    every id, task in tasks { task.done + units_for(id, batch) <= task.quantity }
  }

  var used = Map<Int, Size>()
  for at, entry in batch {
    invariant every id: Int { (used.get(id) else 0) == units_for(id, batch[..at]) }
    invariant every id, task in tasks { task.done + (used.get(id) else 0) <= task.quantity }
    invariant every earlier in 0..at { fits(tasks, batch, earlier) }

    work = entry else continue
    task = tasks.get(work.task) else return at
    units = (used.get(work.task) else 0) + work.units
    is_same_move =
      (task.item, task.from_site, task.to_site) == (work.item, work.from_site, work.to_site)
    if not task.is_unfinished() or not is_same_move or units > task.left() { return at }
    used[work.task] = units
  }

  none
}

// What a site holds of an item, what the approval has it keep, and what it's keeping for customers.
pub data Sender { held: Int, level: Size, kept: Size }

fn Sender.spare(self) -> Int { @held - @level - @kept }

// Shares a site's spare units among its open transfers, in order. `left` has what each still needs.
pub fn share(sender: Sender, left: [Size]) -> List<Size> {
  claim result.size == left.size
  claim every at, units in left {
    result[at] == min(units, max(sender.held - sender.level - sender.kept - left[..at].sum(), 0))
  }

  // A site that sends it all still has its level, and its customers' units too.
  claim result.sum() == 0 or sender.held - result.sum() >= sender.level + sender.kept

  spare = sender.spare()
  var shares = List<Size>(), unshared = max(spare, 0)
  for at, units in left {
    invariant shares.size == at and unshared == max(spare - left[..at].sum(), 0)

    given = min(units, unshared)
    shares.push(given)
    unshared -= given
  }

  shares
}

expect share(Sender { held: 7, level: 2, kept: 1 }, [1, 2, 3, 1]) == [1, 2, 1, 0]
expect share(Sender { held: 1, level: 1, kept: 1 }, [1]) == [0]
expect share(Sender { held: 9, level: 0, kept: 0 }, [1]) == [1]
expect share(Sender { held: 9, level: 0, kept: 0 }, []).is_empty()

// Whether the site can take on a transfer of `units`, beside its open ones, which still need
// `left`.
pub fn can_spare(sender: Sender, on_order: Size, left: [Size], units: Size) -> Bool {
  claim result
    == (sender.held >= 0
      and sender.held + on_order - left.sum() - units >= sender.level + sender.kept)

  sender.held >= 0 and sender.spare() + on_order - left.sum() >= units
}
