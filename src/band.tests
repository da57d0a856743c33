import ./grid { all_holes }
import ./model

fn holes_at(places: [(Int, Int)]) -> List<Hole> { places.map(((x, y)) => Hole { x, y }) }

fn expect_model(holes: [Hole]) {
  band = wrap(holes)
  expect band.area() == model.area(holes)
  for hole in all_holes() {
    place = model.place(holes, hole)
    expect band.touches(hole) == (place == :touching)
    expect band.surrounds(hole) == (place == :inside)
  }
}

test "a peg along a straight stretch touches the band, and isn't a corner" {
  band = wrap(holes_at([(3, 1), (1, 1), (2, 2), (5, 1), (1, 4)]))
  expect band.stretches.map(stretch => stretch.from) == holes_at([(1, 1), (5, 1), (1, 4)])
  expect band.area() == 12
  expect band.touches(Hole { x: 3, y: 1 }) and not band.surrounds(Hole { x: 3, y: 1 })
  expect band.surrounds(Hole { x: 2, y: 2 }) and not band.touches(Hole { x: 2, y: 2 })
  expect not band.touches(Hole { x: 6, y: 1 })
}

test "pegs in a line enclose nothing" {
  expect wrap(holes_at([(4, 4)])).area() == 0
  expect wrap(holes_at([(3, 3), (1, 1), (5, 5)])).area() == 0
}

expect wrap(all_holes()).area() == 2 * 11 * 8

test "the band matches the model" (first: Hole, others: List<Hole>) {
  expect_model([first] + others.first_items(25))
}

// Pegs this close together are often in line.
test "the band matches the model on every subset of a 3 by 3 patch" {
  patch = all_holes().filter(hole => hole.x <= 3 and hole.y <= 3)
  for subset in 1..512 {
    var holes = List<Hole>()
    for index, hole in patch {
      if ((subset >> index) & 1) == 1 { holes.push(hole) }
    }

    expect_model(holes)
    expect_model(holes.reversed())
  }
}
