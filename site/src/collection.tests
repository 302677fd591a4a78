import ./helpers { collection_of, knot_of }

test "the same wraps count once, and a mirror image counts separately" {
  var collection = Collection()
  expect collection.add(knot_of("LRC"))
  expect collection.add(knot_of("RLC"))
  expect not collection.add(knot_of("LRC"))
  expect collection.knots.map(knot => knot.code()) == ["LRC", "RLC"]
}

test "adding one collection to another keeps the order, and counts a shared knot once" {
  var collection = collection_of("RLC LRC")
  expect not collection.has_all(collection_of("LRLC LRC"))
  collection.add_all(collection_of("LRLC LRC CLRC"))
  expect collection == collection_of("RLC LRC LRLC CLRC")
}

test "a collection reads back as it was saved" {
  collection = collection_of("RLC LRLC")
  expect json.try_decode<Collection>(json.encode(collection)) == collection
}

test "a saved collection that breaks a rule is refused" {
  good = `{"wraps":["left","right","center"]}`
  bad = each(good, `{"wraps":["left","left","right","center"]}`, `{"wraps":["left","center"]}`)
  expect json.try_decode<Collection>(`{"knots":[` + good + "]}") is not none
  expect json.try_decode<Collection>(`{"knots":[` + good + "," + bad + "]}") is none
}
