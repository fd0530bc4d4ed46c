// Estimates how many matches each step of a finished plan leaves, for `explain`.
//
// The planner's estimates only have to rank orders, so this adds what they leave out: the broken
// symmetries, the candidates that a loop's far end is spared, and a role that can't be filled.
import ./estimate { Estimator }
import ./plan { Plan, Step }
import ./sketch { RoleId, Sketch }
import ./web { Web }

pub fn log_matches_after_each_step(web: Web, sketch: Sketch, plan: Plan) -> List<F64> {
  var estimator = Estimator.new(web, sketch)
  steps = plan.steps[..]

  // The estimator never expects none at all, so it's only asked about the steps that can be
  // reached.
  fillable = steps.find_where(step => not estimator.can_fill(step.role)) else steps.size
  var estimates = log_matches_after(edit estimator, sketch, steps[..fillable])
  estimates.grow_to(steps.size, -F64.infinity())
  estimates
}

fn log_matches_after(edit estimator: Estimator, sketch: Sketch, steps: [Step]) -> List<F64> {
  var is_bound = List.filled(sketch.roles.size, false), go_betweens = List<RoleId>()
  var log_matches = 0.0, estimates = List<F64>()
  for depth, step in steps {
    log_matches += estimator.growth(is_bound, step.role).log_matches
    is_bound[step.role] = true

    // Such a step takes only species that its go-betweens can be bound for.
    if step.sources is [:met_twice(of, route)] {
      go_betweens = copy sketch.go_betweens(steps[of].role, route, step.role)[..2]
    }

    go_betweens.retain(id => not is_bound[id])
    log_kept = min(estimator.log_matches_of(is_bound, go_betweens), 0.0)
    estimates.push(log_matches + log_kept - log_symmetries(steps[..depth + 1]))
  }

  estimates
}

// A step whose species has to be the lowest of n steps' leaves one match in n.
fn log_symmetries(steps: [Step]) -> F64 {
  var lowest_of = List.filled(steps.size, 1)
  for depth, step in reverse steps {
    if step.above is some(lower) { lowest_of[lower] += lowest_of[depth] }
  }

  lowest_of.sum(n => F64(n).ln())
}
