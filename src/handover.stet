// A planner gives what's left of an open transfer to another sender.
import error
import json { Json }
import server/db { Tx }
import server/http
import server/verbs { Verbs }
import ./access { Bearer, Planner }
import ./approvals
import ./branches
import ./names { Code }
import ./planning/task { Task }
import ./spare
import ./stock
import ./worklist { Replacement, TaskView }

pub fn add_routes(edit router: http.Router<Bearer>) {
  router.change("PUT /tasks/:id/sender", change_sender)
}

data NewSender is Json { from_site: Code }

// A repeat returns the task that was made, so that's looked for before anything is refused.
fn change_sender(planner: Planner, edit tx: Tx, id: Int, sender: NewSender) -> TaskView {
  transfer = worklist.get(planner.as_worker(), edit tx, id)
  given = worklist.find_replacement(planner, edit tx, id, sender.from_site)
    else hand_over(planner, edit tx, transfer, sender.from_site)
  worklist.view_of(planner.as_worker(), edit tx, given)
}

// Cancels the transfer, and returns the task that replaces it.
fn hand_over(planner: Planner, edit tx: Tx, transfer: Task, site: Str) -> Task {
  claim if succeeds {
    any stock.transfers_in_doubt(_, _, sku) returned in_doubt {
      sku == transfer.item and in_doubt.is_empty()
    }
  }

  // The site was found able to spare all that's left.
  claim if succeeds {
    any task.can_spare(_, _, _, asked) returned true { transfer.done + asked == transfer.quantity }
  }

  replacement = check_sender(planner, edit tx, transfer, site)
  worklist.replace_transfer(planner, edit tx, transfer, replacement)
}

// Returns what the site would take over, or fails with the first refusal that applies.
fn check_sender(planner: Planner, edit tx: Tx, transfer: Task, site: Str) -> Replacement {
  branches.check_site(edit tx, site, field: "from_site")
  units = transfer.units_to_give(site) else fail error.conflict(
    "Only an open transfer can be given away, and not to its sender or its receiver.",
    code: "cannot_change_sender",
  )

  stock.check_none_in_doubt(planner, edit tx, transfer.item)
  level = approvals.approved_level(planner, edit tx, transfer.replay_id, site)
  if not spare.can_take_on(planner, edit tx, transfer.item, site, level, units) {
    fail error.conflict(
      "That site can't spare all that's left of the transfer.",
      code: "cannot_spare",
    )
  }

  Replacement { from_site: site, quantity: units, sender_level: level }
}
