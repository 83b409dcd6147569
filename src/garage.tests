import ./sketch { Drawing, rows_of }

test "a garage holds each thing once, with just the blockers that were recorded" (
  drawing: Drawing,
) {
  (made, links) = rows_of(drawing)
  spots = Garage.of(made, links).spots
  expect spots.map(spot => spot.thing).sorted_by(thing => thing.id) == made
  expect spots.sum(spot => spot.blockers.size) == links.size
}
