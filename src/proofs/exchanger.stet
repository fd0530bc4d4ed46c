// Why an exchanger finds a way to obey the crossed arrows just when there is one.
part of exchanger

// Some images keep every pin and every arrow, plain or crossed.
spec fn keeps_all(sketch: Sketch, images: [RoleId]) -> Bool {
  opaque

  images.size == sketch.roles.size and every prey in 0..images.size {
    every predator in 0..images.size { keeps_pair(sketch, images, prey, predator) }
  }
}

spec fn keeps_pair(sketch: Sketch, images: [RoleId], prey: Int, predator: Int) -> Bool {
  0 <= prey < images.size
    and 0 <= predator < images.size
    and sketch.pin_of(images[prey]) == sketch.pin_of(prey)
    and sketch.has_arrow(images[prey], images[predator]) == sketch.has_arrow(prey, predator)
    and sketch.has_cross(images[prey], images[predator]) == sketch.has_cross(prey, predator)
}

spec fn swapped(images: [RoleId], first: Int, second: Int) -> [RoleId] {
  if not (0 <= first < second < images.size) { return images }
  images.with_item_at(first, images[second]).with_item_at(second, images[first])
}

spec fn is_twin_before(sketch: Sketch, twin: RoleId?, id: RoleId) -> Bool {
  opaque

  other = twin else return true
  0 <= other < id < sketch.roles.size
    and keeps_all(sketch, swapped(range_list(0, sketch.roles.size), other, id))
}

// Two roles' images have just their pins and their arrow, and lack their link if it's crossed out.
spec fn is_good_pair(
  web: Web,
  sketch: Sketch,
  filling: [Species],
  prey: Int,
  predator: Int,
  from: Int,
  to: Int,
) -> Bool {
  opaque

  0 <= from < filling.size
    and 0 <= to < filling.size
    and (from == to) == (prey == predator)
    and sketch.pin_of(from) == sketch.pin_of(prey)
    and sketch.has_arrow(from, to) == sketch.has_arrow(prey, predator)
    and not (sketch.has_cross(prey, predator) and web.is_link(filling[from], filling[to]))
}

spec fn is_good(web: Web, sketch: Sketch, filling: [Species], images: [RoleId]) -> Bool {
  opaque

  images.size == sketch.roles.size and every prey in 0..images.size {
    every predator in 0..images.size {
      is_good_pair(web, sketch, filling, prey, predator, images[prey], images[predator])
    }
  }
}

spec fn Exchanger.is_suited(
  self,
  web: Web,
  filling: [Species],
  images: [RoleId],
  prey: Int,
  predator: Int,
) -> Bool {
  0 <= prey < images.size
    and 0 <= predator < min(images.size, @twins.size)
    and is_good_pair(web, @sketch, filling, prey, predator, images[prey], images[predator])
    and (@twins[predator] != prey or images[prey] < images[predator])
}

// Some roles' images suit one another.
spec fn Exchanger.are_suited(
  self,
  web: Web,
  filling: [Species],
  images: [RoleId],
  roles: [RoleId],
) -> Bool {
  opaque

  every prey in roles {
    every predator in roles { @is_suited(web, filling, images, prey, predator) }
  }
}

// What the search looks for.
spec fn Exchanger.is_wanted(self, web: Web, filling: [Species], images: [RoleId]) -> Bool {
  opaque

  images.size == @colors.size
    and @are_suited(web, filling, images, @turns)
    and every id, image in images { 0 <= image < images.size and @colors[image] == @colors[id] }
}

spec fn Exchanger.has_wanted(self, web: Web, filling: [Species]) -> Bool {
  opaque

  any images: List<RoleId> { @is_wanted(web, filling, images) }
}

spec fn agree_on(first: [RoleId], second: [RoleId], roles: [RoleId]) -> Bool {
  first.size == second.size
    and every id in roles { 0 <= id < first.size and first[id] == second[id] }
}

proof fn good_obeys(web: Web, sketch: Sketch, filling: [Species], images: [RoleId]) {
  require filling.size == sketch.roles.size, is_good(web, sketch, filling, images)
  claim is_symmetry(sketch, images) and obeys(web, sketch, rearranged(filling, images))

  pigeonhole_in_range(images, image => image, 0, images.size)
}

// The first few images, as the digits of one number.
spec fn as_number(images: [RoleId], count: Int) -> Int {
  opaque

  claim result >= 0

  if count <= 0 or count > images.size { return 0 }
  2 * as_number(images, count - 1) + max(images[count - 1], 0)
}

proof fn swap_lowers(images: [RoleId], first: Int, second: Int, count: Int) {
  require 0 <= first < second < images.size,
    0 <= images[second] < images[first],
    0 <= count <= images.size
  decreases count

  spec drop = as_number(images, count) - as_number(swapped(images, first, second), count)
  claim if count <= first { drop == 0 } else { drop >= images[first] - images[second] }

  if count > 0 { swap_lowers(images, first, second, count - 1) }
}

proof fn swap_is_good(
  web: Web,
  sketch: Sketch,
  filling: [Species],
  images: [RoleId],
  twin: RoleId,
  id: RoleId,
) {
  require is_good(web, sketch, filling, images), is_twin_before(sketch, twin, id)
  claim is_good(web, sketch, filling, swapped(images, twin, id))

  (swap, after) = (swapped(range_list(0, sketch.roles.size), twin, id), swapped(images, twin, id))

  prove every prey in 0..images.size {
    every predator in 0..images.size {
      is_good_pair(web, sketch, filling, prey, predator, after[prey], after[predator])
    }
  } by {
    (from, to) = (swap[prey], swap[predator])
    prove is_good_pair(web, sketch, filling, from, to, images[from], images[to])
  }
}

// While two twins' images are out of order, swapping them makes that number smaller.
proof fn sort_twins(exchanger: Exchanger, web: Web, filling: [Species], images: [RoleId]) {
  spec sketch = exchanger.sketch

  require filling.size == sketch.roles.size, is_good(web, sketch, filling, images)
  decreases as_number(images, images.size)

  claim exchanger.has_wanted(web, filling)

  good_obeys(web, sketch, filling, images)
  prove every twin in 0..images.size {
    every id in 0..images.size {
      exchanger.is_suited(web, filling, images, twin, id) or exchanger.has_wanted(web, filling)
    }
  } by {
    if exchanger.twins[id] == twin and images[twin] >= images[id] {
      swap_lowers(images, twin, id, images.size)
      swap_is_good(web, sketch, filling, images, twin, id)
      sort_twins(exchanger, web, filling, swapped(images, twin, id))
    }
  }

  if not exchanger.has_wanted(web, filling) { symmetry.keeps_own_colors(sketch, images) }
}

proof fn obeying_is_found(exchanger: Exchanger, web: Web, filling: [Species]) {
  spec sketch = exchanger.sketch

  require filling.size == sketch.roles.size

  claim if can_obey(web, sketch, filling) { exchanger.has_wanted(web, filling) }

  prove every images: List<RoleId> {
    if is_symmetry(sketch, images) and obeys(web, sketch, rearranged(filling, images)) {
      exchanger.has_wanted(web, filling)
    }
  } by {
    sort_twins(exchanger, web, filling, images)
  }
}
