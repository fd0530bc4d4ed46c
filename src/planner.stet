// Chooses the order in which to bind a sketch's roles.
//
// What a step costs depends on which roles are bound before it, and not on their order. So this
// grows orders a role at a time, and keeps only the cheapest for each set of roles. A large sketch
// has too many sets, and then only the most promising are kept.
import ./estimate { Estimator, log_add }
import ./sketch { RoleId, Sketch }
import ./web { Web }

// Planning takes time in proportion to this. It's enough to keep every set of up to 12 roles.
const effort = 140_000

// The start of an order, with its estimated partial matches and the seeks that it takes to find
// them.
data Draft { order: List<RoleId>, is_bound: List<Bool>, log_matches: F64, log_seeks: F64 }

pub fn best_order(web: Web, sketch: Sketch) -> List<RoleId> {
  role_count = sketch.roles.size
  var estimator = Estimator.new(web, sketch)
  var drafts: List<Draft> = [
    Draft { order: [], is_bound: List.filled(role_count, false), log_matches: 0.0, log_seeks: 0.0 },
  ]

  for _ in 0..role_count {
    var cheapest = Map<List<Bool>, Draft>()
    for draft in drafts {
      for role in next_roles(sketch, draft.is_bound) {
        longer = draft.extended(edit estimator, role)
        if cheapest.get(longer.is_bound) is some(rival) and rival.log_seeks <= longer.log_seeks {
          continue
        }

        cheapest[longer.is_bound] = longer
      }
    }

    // Each partial match will cost the next step something too.
    drafts = cheapest.values().sorted_by(draft => log_add(draft.log_seeks, draft.log_matches))
    drafts.truncate(max(effort / (role_count * role_count), 1))
  }

  drafts[0].order
}

// Returns the unbound roles that have an arrow to a bound one, or if there is none, all of them.
// Any other would pair each partial match with each of its candidates.
fn next_roles(sketch: Sketch, is_bound: [Bool]) -> List<RoleId> {
  unbound = List.filled_by(is_bound.size, id => id).filter(id => not is_bound[id])
  linked = unbound.filter(id => {
    role = sketch.roles[id]
    role.prey.any(other => is_bound[other]) or role.predators.any(other => is_bound[other])
  })

  if linked.is_empty() { unbound } else { linked }
}

fn Draft.extended(self, edit estimator: Estimator, role: RoleId) -> Draft {
  growth = estimator.growth(@is_bound, role)
  var is_bound = copy @is_bound
  is_bound[role] = true
  Draft {
    order: @order + [role],
    is_bound,
    log_matches: @log_matches + growth.log_matches,
    log_seeks: log_add(@log_seeks, @log_matches + growth.log_seeks),
  }
}
