test "a crossed arrow is firm unless a symmetry takes it to a link that's allowed" {
  (text, firm) = each(
    ("a -> b -> c </> a, c -/> c", 3),
    ("a <- food -> b, a -/> b", 0),
    ("a <- food -> b, a </> b", 2),
    ("a <- food -> b, a </> b, a -/> a, food -/> food", 3),
    ("a -> b -> c -> d -> a, a </> c, b </> d", 4),
    ("a -> b -> c -> d -> a, a </> c", 0),
  )

  expect firm_prey(Sketch.parse(text)).sum(prey => prey.size) == firm
}

test "all that --induced crosses out is firm" {
  sketch = Sketch.parse(each("a <- food -> b", "a -> b, c -> d", "a -> b -> c -> a")).induced()
  expect firm_prey(sketch) == sketch.roles.map(role => role.crossed_prey)
}

test "a pin makes a crossed arrow firm, if its roles can no longer be exchanged" {
  (pinned, firm) = each((0, 1), (1, 0), (2, 1))
  sketch = Sketch.parse("a <- food -> b, a -/> b").with_pin(pinned, 0)
  expect firm_prey(sketch).sum(prey => prey.size) == firm
}
