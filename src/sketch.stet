// A feeding pattern, and the parser for its text, such as `fish -> seal -> orca, fish -> orca`.
import scan
import unicode
import ./characters
import ./web { Side, Species }

// A role's position in its sketch.
pub type RoleId = Int

// One of the pattern's variables, which a match fills with a species. As in a web, an arrow from a
// role to itself only sets `is_cannibal`.
pub data Role {
  name: Text,
  prey: List<RoleId> = [],
  predators: List<RoleId> = [],
  is_cannibal: Bool = false,
  // The roles that it mustn't eat, which include itself if it mustn't be a cannibal.
  crossed_prey: List<RoleId> = [],
  // The only species that may fill it.
  pin: Species? = none,
}

pub fn Role.neighbors(self, side: Side) -> [RoleId] {
  match side {
    :prey => @prey
    :predators => @predators
  }
}

fn Role.has_plain_arrow(self) -> Bool { @is_cannibal or @prey.size > 0 or @predators.size > 0 }

// The roles are in the order of their first mention. There's at least one, and each has a plain
// arrow.
pub type Sketch { pub readonly roles: List<Role> }
  claim are_consistent(@roles) and could_be_whole(@roles)
  claim have_no_clash(@roles)

// Each arrow between two roles is recorded once at each of its ends.
spec fn are_consistent(roles: [Role]) -> Bool {
  every id, role in roles {
    role.prey.all_distinct(other => other)
      and role.predators.all_distinct(other => other)
      and (every other in role.prey {
        0 <= other < roles.size and other != id and roles[other].predators.has(id)
      })
      and every other in role.predators {
        0 <= other < roles.size and other != id and roles[other].prey.has(id)
      }
  }
}

spec fn could_be_whole(roles: [Role]) -> Bool {
  roles.size > 1 or (roles.size == 1 and roles[0].is_cannibal)
}

// No link is both drawn and crossed out.
spec fn have_no_clash(roles: [Role]) -> Bool {
  every id, role in roles {
    every other in role.crossed_prey {
      0 <= other < roles.size
        and not role.prey.has(other)
        and not (other == id and role.is_cannibal)
    }
  }
}

fn is_drawn(roles: [Role], prey: RoleId, predator: RoleId) -> Bool {
  if prey == predator { roles[predator].is_cannibal } else { roles[predator].prey.has(prey) }
}

pub spec fn Sketch.has_arrow(self, prey: Int, predator: Int) -> Bool {
  role = @roles.get(predator) else return false
  if prey == predator { role.is_cannibal } else { role.prey.has(prey) }
}

pub spec fn Sketch.has_cross(self, prey: Int, predator: Int) -> Bool {
  0 <= predator < @roles.size and @roles[predator].crossed_prey.has(prey)
}

pub fn Sketch.draws(self, prey: RoleId, predator: RoleId) -> Bool {
  claim result == @has_arrow(prey, predator)

  is_drawn(@roles, prey, predator)
}

pub fn Sketch.crosses_out(self, prey: RoleId, predator: RoleId) -> Bool {
  claim result == @has_cross(prey, predator)

  @roles[predator].crossed_prey.has(prey)
}

pub spec fn Sketch.pin_of(self, id: Int) -> Species? {
  if 0 <= id < @roles.size { @roles[id].pin } else { none }
}

// Each pinned role has its species.
pub spec fn Sketch.has_pins_in(self, filling: [Species]) -> Bool {
  every id, role in @roles { role.pin is none or role.pin == filling.get(id) }
}

// It has just the other's arrows, plain and crossed, and at least its pins.
pub spec fn Sketch.pins_more(self, other: Sketch) -> Bool {
  @roles.size == other.roles.size and every id, role in other.roles {
    @roles[id].prey == role.prey
      and @roles[id].is_cannibal == role.is_cannibal
      and @roles[id].crossed_prey == role.crossed_prey
      and (role.pin is none or @roles[id].pin == role.pin)
  }
}

// Lets only one species fill a role.
pub fn Sketch.with_pin(self, id: RoleId, species: Species) -> Sketch {
  claim if @pin_of(id) is none { result.pins_more(self) }
  claim result.roles.size == @roles.size and every at, role in @roles {
    result.roles[at] == if at == id { Role { ..role, pin: species } } else { role }
  }

  var roles = copy @roles
  roles[id].pin = species
  Sketch { roles }
}

// It has just the other's plain arrows and pins, and at least its crossed arrows.
pub spec fn Sketch.crosses_out_more(self, other: Sketch) -> Bool {
  @roles.size == other.roles.size and every id, role in other.roles {
    @roles[id].prey == role.prey
      and @roles[id].is_cannibal == role.is_cannibal
      and @roles[id].pin == role.pin
      and every prey in role.crossed_prey { @has_cross(prey, id) }
  }
}

// Crosses out every link between two different roles that isn't drawn.
pub fn Sketch.induced(self) -> Sketch {
  claim result.crosses_out_more(self)
  claim every predator in 0..@roles.size {
    every prey in 0..@roles.size {
      result.has_cross(prey, predator)
        == (@has_cross(prey, predator) or (prey != predator and not @has_arrow(prey, predator)))
    }
  }

  Sketch {
    roles: List.filled_by(@roles.size, id => Role {
      ..@roles[id],
      crossed_prey: @induced_prey(id),
    }),
  }
}

fn Sketch.induced_prey(self, id: RoleId) -> List<RoleId> {
  proved require 0 <= id < @roles.size
  claim every prey: Int {
    result.has(prey)
      == (@has_cross(prey, id)
        or (0 <= prey < @roles.size and prey != id and not @has_arrow(prey, id)))
  }

  var crossed = List<RoleId>()
  for prey in 0..@roles.size {
    invariant every done: Int {
      crossed.has(done)
        == (0 <= done < prey
          and (@has_cross(done, id) or (done != id and not @has_arrow(done, id))))
    }

    if @crosses_out(prey, id) or (prey != id and not @draws(prey, id)) { crossed.push(prey) }
  }

  crossed
}

// A way from one role to another: to a neighbor on the first side, and on to one of its own.
pub data Route { first: Side, second: Side }

// Returns the roles in the middle of the ways that follow a route from one role to another.
pub fn Sketch.go_betweens(self, from: RoleId, route: Route, to: RoleId) -> List<RoleId> {
  @roles[from].neighbors(route.first).filter(id => @roles[id].neighbors(route.second).has(to))
}

// Returns a route that leads from one role to another in two or more ways.
pub fn Sketch.double_route(self, from: RoleId, to: RoleId) -> Route? {
  claim if result is some(route) { @has_two_ways(from, route, to) }

  for first in Side.all {
    for second in Side.all {
      route = Route { first, second }
      if @go_betweens(from, route, to).size >= 2 { return route }
    }
  }

  none
}

pub spec fn Sketch.has_two_ways(self, from: RoleId, route: Route, to: RoleId) -> Bool {
  opaque

  0 <= from < @roles.size
    and @roles[from].neighbors(route.first).count(id => @is_neighbor(id, route.second, to)) >= 2
}

pub spec fn Sketch.is_neighbor(self, of: Int, side: Side, other: RoleId) -> Bool {
  0 <= of < @roles.size and @roles[of].neighbors(side).has(other)
}

// Returns whether an order has each role once.
pub fn Sketch.is_order(self, order: [RoleId]) -> Bool {
  order.size == @roles.size
    and (every role in 0..order.size { order.has(role) })
    and every at, role in order { 0 <= role < order.size and not order[..at].has(role) }
}

// They're tried in this order, so `<->` has to come before `<-`.
table Arrow     | symbol: Str | points_right: Bool | points_left: Bool | is_crossed: Bool {
  right         | "->"        | true               | false             | false
  both          | "<->"       | true               | true              | false
  left          | "<-"        | false              | true              | false
  crossed_right | "-/>"       | true               | false             | true
  crossed_both  | "</>"       | true               | true              | true
  crossed_left  | "</-"       | false              | true              | true
}

const blank = ascii_set(" \t\r")
const separators = ascii_set(" \t\r\n,;")

// Reads chains of roles and arrows, with a comma, a semicolon or a line break between them.
pub fn Sketch.parse(text: Str) -> Sketch {
  var roles = List<Role>(), first_mentions = List<Size>(), scanner = scan.new(text)
  loop {
    scanner.skip_while(separators)
    if scanner.is_at_end() { break }
    if scanner.eat("#") {
      _ = scanner.eat_chars_while(c => not characters.is_line_break(c))
    } else {
      read_chain(edit roles, edit first_mentions, edit scanner)
    }
  }

  if roles.is_empty() { fail scanner.error("expected a pattern, such as a -> b") }

  // Otherwise `a -> b -/> c` could be misread as "nothing eats b".
  if roles.find_where(role => not role.has_plain_arrow()) is some(id) {
    fail scanner.error_at(first_mentions[id], "this role needs an arrow that isn't crossed")
  }

  Sketch { roles }
}

// Reads role names with commas between them. Returns none unless each role is there once.
pub fn Sketch.parse_order(self, text: Str) -> List<RoleId>? {
  var order = List<RoleId>()
  for name in text.split(',') {
    role = try find_role(@roles, name.trim())
    if order.has(role) { return none }
    order.push(role)
  }

  if order.size == @roles.size { order } else { none }
}

pub fn Sketch.role_named(self, name: Str) -> RoleId? { find_role(@roles, name) }

fn find_role(roles: [Role], name: Str) -> RoleId? { roles.find_where(role => role.name == name) }

fn read_chain(edit roles: List<Role>, edit first_mentions: List<Size>, edit scanner: scan.Scanner) {
  proved require are_consistent(roles) and have_no_clash(roles)
  claim if succeeds { are_consistent(roles) and have_no_clash(roles) }

  var left = read_role(edit roles, edit first_mentions, edit scanner)
  loop {
    start = scanner.offset()
    arrow = read_arrow(edit scanner)
    right = read_role(edit roles, edit first_mentions, edit scanner)
    if (arrow.points_right and not add_arrow(edit roles, left, right, arrow.is_crossed))
        or (arrow.points_left and not add_arrow(edit roles, right, left, arrow.is_crossed)) {
      fail scanner.error_at(start, "a link can't be both drawn and crossed out")
    }

    if scanner.peek_byte() is none | some(',' | ';' | '\n' | '#') { return }
    left = right
  }
}

// Reads a name and the blanks around it, and adds the role if it's new.
fn read_role(
  edit roles: List<Role>,
  edit first_mentions: List<Size>,
  edit scanner: scan.Scanner,
) -> RoleId {
  proved require are_consistent(roles) and have_no_clash(roles)
  claim if succeeds {
    are_consistent(roles)
      and have_no_clash(roles)
      and 0 <= result < roles.size
      and roles.size >= old roles.size
  }

  scanner.skip_while(blank)
  start = scanner.offset()
  name = read_name(edit scanner)
  scanner.skip_while(blank)

  if find_role(roles, name) is some(known) { return known }

  // An é may be one character, or an e and a mark, and nobody could tell two such roles apart.
  normal = unicode.nfd(name)
  if roles.any(role => unicode.nfd(role.name) == normal) {
    fail scanner.error_at(start, "this name was typed with other characters earlier")
  }

  roles.push(Role { name })
  first_mentions.push(start)
  roles.size - 1
}

fn read_name(edit scanner: scan.Scanner) -> Text {
  start = scanner.offset()
  has_begun = not scanner.eat_chars_while(can_begin_name).is_empty()
  if has_begun {
    _ = scanner.eat_chars_while(c => can_begin_name(c) or characters.is_visible_mark(c))
  }

  if scanner.peek() is some(next) and characters.is_invisible_letter(next) {
    fail scanner.error("a role's name can't have an invisible letter")
  }

  if not has_begun { fail scanner.error("expected a role's name") }
  if scanner.peek() is some(next) and characters.is_mark(next) {
    fail scanner.error("a role's name can't have an invisible mark")
  }

  scanner.text_since(start)
}

fn can_begin_name(c: Char) -> Bool {
  (unicode.is_letter(c) and not characters.is_invisible_letter(c)) or c.is_digit() or c == '_'
}

fn read_arrow(edit scanner: scan.Scanner) -> Arrow {
  for arrow in Arrow.all {
    if scanner.eat(arrow.symbol) { return arrow }
  }

  fail scanner.error("expected an arrow: ->, <- or <->, or a crossed one: -/>, </- or </>")
}

// Returns false if the link would be both drawn and crossed out.
fn add_arrow(edit roles: List<Role>, prey: RoleId, predator: RoleId, is_crossed: Bool) -> Bool {
  proved require are_consistent(roles) and have_no_clash(roles)
  proved require 0 <= prey < roles.size
  claim are_consistent(roles) and have_no_clash(roles) and roles.size == old roles.size

  if is_crossed {
    if is_drawn(roles, prey, predator) { return false }
    roles[predator].crossed_prey.push_unique(prey)
  } else if roles[predator].crossed_prey.has(prey) {
    return false
  } else if prey == predator {
    roles[prey].is_cannibal = true
  } else {
    roles[predator].prey.push_unique(prey)
    roles[prey].predators.push_unique(predator)
  }

  true
}
