type Few = Int where 1 <= it <= 12

test "a web has just the links asked for, even if that's all there can be" (
  species_count: Few,
  seed: Int,
) {
  all = species_count * species_count
  link_count = each(0, 1, all / 2, all)
  made = links(species_count, link_count, seed)
  expect made.size == link_count and Set.of(made).size == link_count
  expect made.all(link => link.prey < species_count and link.predator < species_count)
}

expect is_possible(3, 9) and not is_possible(3, 10)
expect links(0xffff_ffff, 10, 1).size == 10
expect links(50, 100, 1) == links(50, 100, 1) and links(50, 100, 1) != links(50, 100, 2)

test "most predators are larger than their prey, and there are hubs" {
  made = links(2000, 10_000, 1)
  expect made.count(link => link.prey < link.predator) > 9000
  expect made.count(link => link.prey == 0) > 100
    and made.count(link => link.predator == 1999) > 100
}
