// Describes a plan to the person who drew the sketch.
import ./crossings
import ./forecast
import ./names { NameList }
import ./plan { Plan, Source, Step }
import ./search
import ./sketch { Sketch }
import ./web { Web }

// Only a plan that has a pin needs the species' names.
pub fn describe(web: Web, sketch: Sketch, plan: Plan, species: NameList = NameList.new()) -> Text {
  names = plan.steps.map(step => sketch.roles[step.role].name)
  var text = "species: {web.species_count.with_commas()}\n"
  text.add("links: {(web.link_count() + web.cannibals.size).with_commas()}\n")
  text.add("cannibals: {web.cannibals.size.with_commas()}\n")
  text.add("order: {names.join(",")}\n")
  text.add("count joins: {search.index_for(web, plan).title}\n")

  estimates = forecast.log_matches_after_each_step(web, sketch, plan)
  for depth, step in plan.steps {
    text.add("\n{depth + 1}. {names[depth]} is {candidates_text(step, names, species)}\n")
    for condition in conditions(step, names) { text.add("   {condition}\n") }
    kind = if depth + 1 < plan.steps.size { "partial matches" } else { "matches" }
    text.add("   estimated {kind}: {amount_text(estimates[depth])}\n")
  }

  text
}

fn candidates_text(step: Step, names: [Text], species: NameList) -> Text {
  lists = step.sources.filter_map(source => list_text(source, names)).join(" and ")
  pin = step.pin() else return "among {lists}"
  pinned = "pinned to {species.name(pin).utf8_lossy()}"
  if lists.is_empty() { pinned } else { "{pinned}, and is among {lists}" }
}

fn list_text(source: Source, names: [Text]) -> Text? {
  match source {
    :neighbors(depth, side) => "the {side.name} of {names[depth]}"
    :species_with(side) => "the species with {side.name}"
    :met_twice(depth, route) =>
      "the {route.second.name} of two or more {route.first.name} of {names[depth]}"
    :cannibals => "the cannibals"
    :pin(_) => none
  }
}

fn conditions(step: Step, names: [Text]) -> List<Text> {
  var lines = step.min_degrees.map(((side, fewest)) => match side {
    :prey => "has at least {fewest} prey"
    :predators => "has at least {fewest.with_noun("predator", "predators")}"
  })

  if not step.distinct_from.is_empty() {
    lines.push("is not {step.distinct_from.map(depth => names[depth]).join(" or ")}")
  }

  for exclusion in step.excluded {
    lines.push(match exclusion {
      :neighbors(depth, :prey) => "isn't eaten by {names[depth]}"
      :neighbors(depth, :predators) => "doesn't eat {names[depth]}"
      :cannibals => "is no cannibal"
    })
  }

  if step.above is some(depth) {
    lines.push("is first named later in the web than {names[depth]}, to break a symmetry")
  }

  if step.recheck is some(recheck) {
    arrows = unchecked_arrows(recheck.exchanger.sketch).join(", ")
    lines.push("makes a match that obeys {arrows}, as it is or with its roles exchanged")
  }

  lines
}

// Returns the crossed arrows that no exclusion checks.
fn unchecked_arrows(sketch: Sketch) -> List<Text> {
  firm_prey = crossings.firm_prey(sketch)
  var arrows = List<Text>()
  for id, role in sketch.roles {
    for prey in role.crossed_prey {
      if not firm_prey[id].has(prey) { arrows.push("{sketch.roles[prey].name} -/> {role.name}") }
    }
  }

  arrows
}

fn amount_text(log_amount: F64) -> Text {
  if log_amount.exp().round().to_int(0, 999_999_999_999) is some(amount) {
    return amount.with_commas()
  }

  "10^{(log_amount / F64(10).ln()).to_fixed(0)}"
}
