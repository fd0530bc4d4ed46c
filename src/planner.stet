// Chooses the order in which to bind a sketch's roles.
//
// What a step costs depends on which roles are bound before it, and much less on their order. So
// this grows orders a role or a loop at a time, and keeps only the cheapest for each set of roles.
// A large sketch has too many sets, and then only the most promising are kept.
import ./degrees { log_add }
import ./estimate { Estimator, Growth }
import ./sketch { Role, RoleId, Sketch }
import ./web { Side, Web }

// Planning takes time in proportion to this. It's enough to keep every set of up to 12 roles.
const effort = 140_000

// The start of an order, with its estimated partial matches and the seeks that it takes to find
// them.
data Draft { order: List<RoleId>, is_bound: List<Bool>, log_matches: F64, log_seeks: F64 }

// Two roles with two go-betweens on one route, like the two ends of a diamond.
data Loop { from: RoleId, to: RoleId, first: RoleId, second: RoleId }

// The cheapest draft for each set of roles. Both orders of the first two are kept, since the second
// one's rows are those that get sieved.
type Cheapest = Map<(List<Bool>, RoleId?), Draft>

pub fn best_order(web: Web, sketch: Sketch) -> List<RoleId> {
  role_count = sketch.roles.size
  loops = loops_of(sketch)
  var estimator = Estimator.new(web, sketch)
  var by_size = List.filled(role_count + 1, Cheapest())

  // The pinned roles go first. They leave at most one partial match, and narrow the later joins.
  pinned = List.filled_by(role_count, id => id).filter(id => sketch.roles[id].pin is not none)
  is_pinned = sketch.roles.map(role => role.pin is not none)
  is_in_pinned_piece = pieces_with(sketch, pinned)
  var drafts: List<Draft> = [
    Draft { order: pinned, is_bound: is_pinned, log_matches: 0.0, log_seeks: 0.0 },
  ]

  for size in pinned.size + 1..role_count + 1 {
    for draft in drafts {
      for role in next_roles(sketch, draft.is_bound, is_in_pinned_piece) {
        growth = estimator.growth(draft.is_bound, role, newest: draft.order.last())
        keep_if_cheapest(edit by_size[size], draft.extended([role], growth))

        // The last two roles take just one join, if they choose from the same species.
        if size + 1 == role_count and second_of_pair(sketch, draft.is_bound, role) is some(second) {
          log_matches = estimator.log_matches_of(draft.is_bound, [role, second])
          both = draft.extended([role, second], Growth { ..growth, log_matches })
          keep_if_cheapest(edit by_size[role_count], both)
        }
      }

      for Loop { from, to, first, second } in loops.filter(
        it => it.is_ready(sketch, draft.is_bound)
      ) {
        growth = estimator.loop_growth(draft.is_bound, from, to, first, second)
        keep_if_cheapest(edit by_size[size + 2], draft.extended([to, first, second], growth))
      }
    }

    // Each partial match will cost the next step something too.
    drafts = replace(edit by_size[size], Cheapest()).values()
    drafts.sort_by(draft => log_add(draft.log_seeks, draft.log_matches))
    drafts.truncate(max(effort / (role_count * role_count), 1))
  }

  drafts[0].order
}

fn keep_if_cheapest(edit cheapest: Cheapest, take draft: Draft) {
  key = (draft.is_bound, if draft.order.size == 2 { some(draft.order[0]) } else { none })
  if cheapest.get(key) is some(rival) and rival.log_seeks <= draft.log_seeks { return }
  cheapest[key] = draft
}

// Returns another unbound role with the same plain arrows, so that the two could be the last pair.
fn second_of_pair(sketch: Sketch, is_bound: [Bool], id: RoleId) -> RoleId? {
  role = sketch.roles[id]
  for other_id, other in sketch.roles {
    if other_id == id or is_bound[other_id] or other.is_cannibal != role.is_cannibal { continue }
    if Side.all.all(side => other.neighbors(side).sorted() == role.neighbors(side).sorted()) {
      return other_id
    }
  }

  none
}

fn loops_of(sketch: Sketch) -> List<Loop> {
  var loops = List<Loop>()
  for from in 0..sketch.roles.size {
    for to, role in sketch.roles {
      if to != from and not role.is_cannibal and sketch.double_route(from, to) is some(route) {
        between = sketch.go_betweens(from, route, to)
        loops.push(Loop { from, to, first: between[0], second: between[1] })
      }
    }
  }

  loops
}

// Returns whether a plan would now look for its far end among the species that are met twice.
fn Loop.is_ready(self, sketch: Sketch, is_bound: [Bool]) -> Bool {
  is_bound[@from] and not is_bound[@to] and count_bound_neighbors(sketch.roles[@to], is_bound) == 0
}

fn count_bound_neighbors(role: Role, is_bound: [Bool]) -> Int {
  role.prey.count(other => is_bound[other])
    + role.predators.count(other => is_bound[other] and not role.prey.has(other))
}

// Returns the roles that are worth trying next, in the sketch's order.
fn next_roles(sketch: Sketch, is_bound: [Bool], is_in_pinned_piece: [Bool]) -> List<RoleId> {
  unbound = List.filled_by(is_bound.size, id => id).filter(id => not is_bound[id])
  var roles = best_linked(sketch, is_bound, unbound)
  if has_bound_only_pins(sketch, unbound) {
    // There's no partial match to pair yet, so a rare role may beat a pinned hub's neighbors.
    roles.append(unbound.filter(id => is_rare(sketch.roles[id])))
  }

  if leads_on_only_from_pins(sketch, is_bound, unbound) {
    // A pin's neighbors can wait, or a piece with no pin would be searched once for each of them.
    roles.append(unbound.filter(id => not is_in_pinned_piece[id]))
  }

  roles.sort()
  roles.dedup()
  roles
}

// Returns the unbound roles that are linked to two or more bound ones, or failing that to one, or
// else all of them. Any other would pair each partial match with each of its candidates. The
// estimates can't be left to decide that, as they give two hubs thousands of links to one another.
fn best_linked(sketch: Sketch, is_bound: [Bool], unbound: [RoleId]) -> List<RoleId> {
  for fewest in [2, 1] {
    linked = unbound.filter(id => count_bound_neighbors(sketch.roles[id], is_bound) >= fewest)
    if not linked.is_empty() { return linked }
  }

  unbound
}

fn has_bound_only_pins(sketch: Sketch, unbound: [RoleId]) -> Bool {
  unbound.size == sketch.roles.count(role => role.pin is none)
}

// Few species eat their own kind, or a species that eats them.
fn is_rare(role: Role) -> Bool {
  role.is_cannibal or role.prey.any(other => role.predators.has(other))
}

// Returns whether each bound role that has an unbound neighbor is pinned.
fn leads_on_only_from_pins(sketch: Sketch, is_bound: [Bool], unbound: [RoleId]) -> Bool {
  unbound.all(id => {
    linked_roles(sketch, id)
      .all(other => not is_bound[other] or sketch.roles[other].pin is not none)
  })
}

// Returns whether each role is in the same piece of the sketch as any of some roles.
fn pieces_with(sketch: Sketch, roles: [RoleId]) -> List<Bool> {
  var is_reached = List.filled(sketch.roles.size, false), waiting = copy roles
  while waiting.pop() is some(id) {
    if not replace(edit is_reached[id], true) { waiting.append(linked_roles(sketch, id)) }
  }

  is_reached
}

fn linked_roles(sketch: Sketch, id: RoleId) -> List<RoleId> {
  sketch.roles[id].prey + sketch.roles[id].predators
}

fn Draft.extended(self, roles: [RoleId], growth: Growth) -> Draft {
  var is_bound = copy @is_bound
  for role in roles { is_bound[role] = true }
  Draft {
    order: @order + roles,
    is_bound,
    log_matches: @log_matches + growth.log_matches,
    log_seeks: log_add(@log_seeks, @log_matches + growth.log_seeks),
  }
}
