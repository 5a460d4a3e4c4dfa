fn support() -> Audience {
  Audience([("name", :keep), ("card", :mask(4)), ("pin", :drop)])
}

test "a value with no label is kept" { expect support().treatment_of([]) == :keep }

test "the stricter of two labels wins, in either order" {
  expect support().treatment_of(["name", "card"]) == :mask(4)
  expect support().treatment_of(["pin", "card"]) == :drop
}

test "an inner label can't loosen an outer one" {
  expect support().treatment_of(["name"], outer: :mask(2)) == :mask(2)
}

test "a label that has no rule is dropped" {
  expect support().treatment_of(["name", "crad"]) == :drop
}

test "a label with two rules gets the stricter" {
  expect Audience([("card", :mask(4)), ("card", :keep)]).treatment_of(["card"]) == :mask(4)
}

test "the widest search that a label is listed for wins" {
  audience = Audience([], loosely: ["card", "name"], by_pieces: ["name"])
  expect audience.breadth_of(["pin"]) == :exact
  expect audience.breadth_of(["pin", "card"]) == :loose
  expect audience.breadth_of(["card", "name"]) == :pieces
  expect audience.breadth_of([], outer: :loose) == :loose
  expect audience.breadth_of(["card"], outer: :pieces) == :pieces
}

test "listing a label isn't a rule for it" {
  expect Audience([("name", :keep)], by_pieces: ["name"]).treatment_of(["name"]) == :keep
  expect Audience([], loosely: ["name"]).treatment_of(["name"]) == :drop
}
