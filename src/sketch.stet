// A feeding pattern, and the parser for its text, such as `fish -> seal -> orca, fish -> orca`.
import scan
import unicode
import ./web { Side }

// A role's position in its sketch.
pub type RoleId = Int

// One of the pattern's variables, which a match fills with a species. As in a web, an arrow from a
// role to itself only sets `is_cannibal`.
pub data Role {
  name: Text,
  prey: List<RoleId> = [],
  predators: List<RoleId> = [],
  is_cannibal: Bool = false,
}

pub fn Role.neighbors(self, side: Side) -> [RoleId] {
  match side {
    :prey => @prey
    :predators => @predators
  }
}

// The roles are in the order of their first mention. There's at least one, and each has an arrow.
pub type Sketch { pub readonly roles: List<Role> }

// A way from one role to another: to a neighbor on the first side, and on to one of its own.
pub data Route { first: Side, second: Side }

// Returns the roles in the middle of the ways that follow a route from one role to another.
pub fn Sketch.go_betweens(self, from: RoleId, route: Route, to: RoleId) -> List<RoleId> {
  @roles[from].neighbors(route.first).filter(id => @roles[id].neighbors(route.second).has(to))
}

// Returns a route that leads from one role to another in two or more ways.
pub fn Sketch.double_route(self, from: RoleId, to: RoleId) -> Route? {
  for first in Side.all {
    for second in Side.all {
      route = Route { first, second }
      if @go_betweens(from, route, to).size >= 2 { return route }
    }
  }

  none
}

type Arrow = right | left | both

const blank = ascii_set(" \t\r")
const separators = ascii_set(" \t\r\n,;")

// Reads chains of roles and arrows, with a comma, a semicolon or a line break between them.
pub fn Sketch.parse(text: Str) -> Sketch {
  var sketch = Sketch { roles: [] }, scanner = scan.new(text)
  loop {
    scanner.skip_while(separators)
    if scanner.is_at_end() { break }
    if scanner.eat("#") { _ = scanner.eat_until('\n') } else { sketch.read_chain(edit scanner) }
  }

  if sketch.roles.is_empty() { fail scanner.error("expected a pattern, such as a -> b") }
  sketch
}

// Reads role names with commas between them. Returns none unless each role is there once.
pub fn Sketch.parse_order(self, text: Str) -> List<RoleId>? {
  var order = List<RoleId>()
  for name in text.split(',') {
    role = try @find_role(name.trim())
    if order.has(role) { return none }
    order.push(role)
  }

  if order.size == @roles.size { order } else { none }
}

fn Sketch.find_role(self, name: Str) -> RoleId? { @roles.find_where(role => role.name == name) }

fn Sketch.read_chain(edit self, edit scanner: scan.Scanner) {
  var left = @read_role(edit scanner)
  loop {
    arrow = read_arrow(edit scanner)
    right = @read_role(edit scanner)
    if arrow is :right | :both { @add_arrow(left, right) }
    if arrow is :left | :both { @add_arrow(right, left) }
    if scanner.peek_byte() is none | some(',' | ';' | '\n' | '#') { return }
    left = right
  }
}

// Reads a name and the blanks around it, and adds the role if it's new.
fn Sketch.read_role(edit self, edit scanner: scan.Scanner) -> RoleId {
  scanner.skip_while(blank)
  name = scanner.eat_chars_while(c => unicode.is_letter(c) or c.is_digit() or c == '_')
  if name.is_empty() { fail scanner.error("expected a role's name") }
  scanner.skip_while(blank)

  if @find_role(name) is some(known) { return known }
  @roles.push(Role { name })
  @roles.size - 1
}

fn read_arrow(edit scanner: scan.Scanner) -> Arrow {
  if scanner.eat("->") { return :right }
  if scanner.eat("<->") { return :both }
  if scanner.eat("<-") { return :left }
  fail scanner.error("expected an arrow: ->, <- or <->")
}

fn Sketch.add_arrow(edit self, prey: RoleId, predator: RoleId) {
  if prey == predator {
    @roles[prey].is_cannibal = true
  } else {
    @roles[predator].prey.push_unique(prey)
    @roles[prey].predators.push_unique(predator)
  }
}
