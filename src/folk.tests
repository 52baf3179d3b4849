test "everybody has a place in the count, and each villager a different initial" {
  expect Person.all.size == head_count and villagers.size == head_count - 1
  expect Set.of(villagers.map(person => person.title[0])).size == villagers.size
}

test "each cottage has two siblings and an elder" {
  person = each(singles)
  sibling = person.sibling() else panic("no sibling")
  expect sibling.sibling() == person and not person.may_marry(sibling)
  expect Whereabouts.at_home().people_at(person.home).size == 3
  expect Person.all.count(other => person.may_marry(other)) == 6
}

test "a couple is well suited only if each has what the other prizes" {
  brave = Nature { gifts: [:courage, :honesty], flaw: :industry, prizes: :kindness }
  kind = Nature { gifts: [:kindness, :industry], flaw: :honesty, prizes: :courage }
  expect fit(brave, kind) == :well_suited
  expect fit(brave, Nature { ..kind, prizes: :generosity }) == :one_sided
  expect fit(brave, brave) == :ill_suited
}
