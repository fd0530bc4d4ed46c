// A search with no shortcut, which is quick enough for larger webs than brute force is.
import ./sketch { RoleId, Sketch }
import ./symmetry
import ./web { Side, Species, Web }

// Returns each occurrence's species, in the given order of the roles, with the lowest first.
pub fn matches(web: Web, sketch: Sketch, order: [RoleId]) -> List<List<Species>> {
  var found: List<List<Species>> = [[]]
  for depth, above in symmetry.lower_bounds(sketch, order) {
    role = sketch.roles[order[depth]]
    found = found.flat_map(bound => {
      var lists = List<List<Species>>()
      for earlier, species in bound {
        if role.prey.has(order[earlier]) { lists.push(copy web.neighbors_of(species, :predators)) }
        if role.predators.has(order[earlier]) { lists.push(copy web.neighbors_of(species, :prey)) }
      }

      if role.is_cannibal { lists.push(web.cannibals) }
      if lists.is_empty() {
        lists.push(List.filled_by(web.species_count, number => Species(number)))
      }

      lists[0]
        .filter(species => lists[1..].all(list => list.has(species)) and not bound.has(species))
        .filter(species => if above is some(lower) { species > bound[lower] } else { true })
        .map(species => bound + [species])
    })
  }

  found
}
