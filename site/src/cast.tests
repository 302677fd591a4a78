import ./evening { guest_count }

test "every guest of every evening has a name, a line and a look of their own" {
  expect Occasion.all.map(occasion => guests_at(occasion).size) == Occasion.all.map(guest_count)
  everyone = Occasion.all.flat_map(guests_at)
  expect Set.of(everyone.map(it => it.name)).size == 33
  expect Set.of(everyone.map(it => it.line)).size == 33
  for occasion in Occasion.all {
    looks = guests_at(occasion).map(it => (it.hair, it.hat, it.feature))
    expect Set.of(looks).size == looks.size
  }
}
