// The command line, and all output.
import cli
import io
import system
import ./census
import ./explain
import ./generate
import ./listing
import ./names { TooManySpecies }
import ./pins { BadPin }
import ./plan { Plan }
import ./planner
import ./reading
import ./search
import ./sketch { RoleId, Sketch }
import ./web_file { NamedWeb }

// Finds a feeding pattern in a food web. An arrow goes from the prey to its predator. A web has a
// line such as `grass -> rabbit` for each link, and a sketch looks like `a -> b -> c, a -> c`.
type Command =
  | count(Query)      // print how often the pattern occurs
  | list(Query)       // print each occurrence, with a column for each role
  | explain(Query)    // print the plan for a search, without running it
  | census(Survey)    // print the induced counts of the 13 connected patterns of three species
  | generate(Recipe)  // make up a web

data Query {
  web: cli.FileOrDash,  // the web's file, or - for standard input
  sketch: Text,         // the pattern, in quotes
  order: Text?,         // bind the roles in this order, as in b,a,c
  induced: Bool,        // allow no link between two roles that the sketch doesn't draw
  pin: List<Text>,      // keep just the occurrences with that species in that role
}

data Survey {
  web: cli.FileOrDash,  // the web's file, or - for standard input
}

data Recipe {
  species: generate.SpeciesCount,  // how many species to choose from
  links: Size,                     // how many different links to make
  seed: Int = 1,                   // the same seed gives the same web
} where generate.is_possible(species, links), "--links can't be more than the square of --species"

Command is cli.Cli
Recipe is cli.Cli
Survey is cli.Cli { web as "WEB" }

Query is cli.Cli {
  web as "WEB", sketch as "SKETCH", order as "--order ROLES", pin as "--pin ROLE=SPECIES"
}

// A Text is the message for the user.
type Failure = bad_input(Text) | unreadable(Text) | unwritten(Text) | reader_left

data Job { sketch: Sketch, loaded: NamedWeb, plan: Plan }

fn main() -> u8 {
  command = cli.read<Command>("motifs") catch e { return cli.report(e) }
  run(command) catch failure {
    return match failure {
      :bad_input(message) => report(1, message)
      :unreadable(message) => report(2, message)
      :unwritten(message) => report(3, message)
      :reader_left => 141  // As for any program whose output goes to `head`.
    }
  }

  0
}

fn report(exit_code: u8, message: Str) -> u8 {
  io.report(exit_code, "motifs: {system.unquoted_line(message)}")
}

fn run(command: Command) {
  match command {
    :count(query) => print_count(prepare(query))
    :list(query) => print_matches(prepare(query, keeps_names: true))
    :explain(query) => print_plan(prepare(query))
    :census(survey) => print_census(load(survey.web, keeps_names: false))
    :generate(recipe) => print_web(recipe)
  } catch io.Error(e) {
    if e.reason is :closed { fail Failure.reader_left }
    fail Failure.unwritten("the output is incomplete: {e}")
  }
}

// The web is read last, so that a slip in the command line is reported at once.
fn prepare(query: Query, keeps_names: Bool = false) -> Job {
  drawn = Sketch.parse(query.sketch) catch e {
    fail Failure.bad_input("sketch, line {e.line}, column {e.column}: {e.message}")
  }

  unpinned = if query.induced { drawn.induced() } else { drawn }
  var given_order: List<RoleId>? = none
  if query.order is some(names) {
    given_order = unpinned.parse_order(names) else fail bad_order(unpinned)
  }

  given_pins = pins.parse(query.pin, unpinned) catch e { fail bad_pin(e) }
  loaded = load(query.web, keeps_names or not given_pins.is_empty())
  sketch = pins.apply(given_pins, unpinned, loaded.names) catch e { fail bad_pin(e) }
  order = given_order else planner.best_order(loaded.web, sketch)
  Job { plan: Plan.new(sketch, order), loaded, sketch }
}

fn bad_order(sketch: Sketch) -> Failure {
  :bad_input("--order has to name each role once, as in {role_names(sketch, ",")}")
}

fn bad_pin(bad: BadPin) -> Failure { :bad_input("--pin '{bad.text}': {bad.problem.message}") }

fn role_names(sketch: Sketch, separator: Str) -> Text {
  sketch.roles.map(role => role.name).join(separator)
}

fn load(file: cli.FileOrDash, keeps_names: Bool) -> NamedWeb {
  reading.read_web(file.path(), keeps_names) catch e {
    match e {
      web_file.BadLine(bad) =>
        fail Failure.bad_input("web, line {bad.number}: {bad.problem.message}")
      TooManySpecies(_) => fail Failure.bad_input("a web can have at most 4,294,967,295 species")
      io.Error(error) => fail Failure.unreadable("{error}")
    }
  }
}

fn print_count(job: Job) {
  total = search.count(job.loaded.web, job.plan)
  io.with_stdout(add => add("{total}\n"))
}

fn print_matches(job: Job) {
  io.write_stdout("{role_names(job.sketch, "\t")}\n")
  most_waiting = listing.usual_most_waiting(job.loaded)
  listing.write_lines(job.loaded, job.plan, most_waiting, lines => io.write_stdout(lines))
}

fn print_plan(job: Job) {
  io.with_stdout(
    add => add(explain.describe(job.loaded.web, job.sketch, job.plan, job.loaded.names))
  )
}

fn print_census(loaded: NamedWeb) {
  counts = census.counts(loaded.web)
  io.with_stdout(add => {
    for at, text in census.sketches { add("{counts[at]}\t{text}\n") }
  })
}

fn print_web(recipe: Recipe) {
  links = generate.links(recipe.species, recipe.links, recipe.seed)
  io.with_stdout(add => {
    for link in links { add("s{link.prey} -> s{link.predator}\n") }
  })
}
