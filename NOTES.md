# Notes

## Open questions about the spec
- **Does a return cancel demand?** Here it does: returned units come off the sale's request, as if
  they had never been asked for. If engineers often take parts on trial, that understates the stock
  that they need.
- **What is a service target?** Here it's a share of an item's units, over all branches together,
  that reach the customer within a promised time. A small, remote branch can do worse than that, so
  a replay shows each branch too.
- **May a planner approve a policy that missed the target?** The spec only limits what's
  recommended. Here they may, if they say that they accept the miss.
- **What about an item that nobody asked for?** Here an empty replay is no evidence, so no policy
  meets the target and none is recommended.
- **Where do stock figures come from?** The moves need them, and sales, returns and transfers don't
  give them. So staff also record supplier deliveries and shelf counts.
- **What about a customer who left with nothing?** The spec records only sales, so that demand isn't
  seen.

## Rules that must always hold
1. A transfer never counts as customer demand. Each sale counts once, at the branch where the
   customer asked.
2. Every policy is replayed against the same requests, and each whole unit of them is filled,
   delayed or missed, exactly once.
3. No customer in a replay gets a part sooner than it could have traveled to them.
4. A policy is recommended only if it met the item's service target in that replay.
5. The moves leave every branch with the approved stock. They never send what a site doesn't have,
   and never buy what could be moved.
6. A movement that's sent twice is recorded once, and no more is returned than was sold.
7. Branch staff see and record only their own branch's movements, and only planners approve.
