// The rubber band: the convex hull of some holes, as a loop of straight stretches.
import ./grid { Halves, Hole, columns, rows }

part proofs/band, proofs/area, proofs/sweep

// The band runs counterclockwise, so the inside is to the left of each stretch.
pub data Stretch { from: Hole, to: Hole }

// Around holes that are all in line, the band has a stretch there and a stretch back. Around a
// single hole, it has one stretch of no length.
pub data Band { stretches: List<Stretch> }

// Positive if the hole is to the left of the stretch, and zero if it's in line with it.
pub fn Stretch.side(self, hole: Hole) -> Int {
  claim result == bend(@from, @to, hole)

  (@to.x - @from.x) * (hole.y - @from.y) - (@to.y - @from.y) * (hole.x - @from.x)
}

// Whether the hole is on the stretch itself, counting both ends.
pub fn Stretch.touches(self, hole: Hole) -> Bool {
  claim result == is_on(self, hole)

  @side(hole) == 0
    and (@from.x - hole.x) * (@to.x - hole.x) <= 0
    and (@from.y - hole.y) * (@to.y - hole.y) <= 0
}

// Whether the hole is on the stretch, or on its inner side.
fn Stretch.wraps(self, hole: Hole) -> Bool {
  claim result == is_wrapped(@from, @to, hole)

  @side(hole) > 0 or @touches(hole)
}

// Positive if the path from a to b to c bends to the left.
pub spec fn bend(a: Hole, b: Hole, c: Hole) -> Int {
  a.x * (b.y - c.y) + b.x * (c.y - a.y) + c.x * (a.y - b.y)
}

pub spec fn is_on(stretch: Stretch, hole: Hole) -> Bool {
  Stretch { from, to } = stretch
  bend(from, to, hole) == 0
    and min(from.x, to.x) <= hole.x <= max(from.x, to.x)
    and min(from.y, to.y) <= hole.y <= max(from.y, to.y)
}

pub spec fn is_left_of(stretch: Stretch, hole: Hole) -> Bool {
  bend(stretch.from, stretch.to, hole) > 0
}

// A whole side of the hull: it joins two of the holes, and all the holes are on it or to its left.
pub spec fn is_side(stretch: Stretch, holes: [Hole]) -> Bool {
  holes.has(stretch.from)
    and holes.has(stretch.to)
    and every hole in holes { is_left_of(stretch, hole) or is_on(stretch, hole) }
}

// The stretches join end to end, and stop as soon as they're back at the start.
pub spec fn is_one_loop(stretches: [Stretch]) -> Bool {
  stretches.size > 0
    and stretches[stretches.size - 1].to == stretches[0].from
    and every i in 1..stretches.size {
      stretches[i].from == stretches[i - 1].to and stretches[i].from != stretches[0].from
    }
}

pub spec fn has_no_corner_twice(stretches: [Stretch]) -> Bool {
  every i in 0..stretches.size {
    every j in 0..i { stretches[i].from != stretches[j].from }
  }
}

pub spec fn is_hull(band: Band, holes: [Hole]) -> Bool {
  is_one_loop(band.stretches)
    and has_no_corner_twice(band.stretches)
    and every stretch in band.stretches { is_side(stretch, holes) }
}

// Wraps the band around the holes, one corner at a time.
pub fn wrap(holes: [Hole]) -> Band {
  require not holes.is_empty()
  claim is_hull(result, holes)
  claim terminates
  claim never panics

  start = first_corner(holes)
  var stretches = List<Stretch>(), from = start
  spec var heading = Step { x: 0, y: -1 }
  loop {
    decreases columns * rows - stretches.size

    // Each stretch so far is a whole side of the hull.
    invariant every stretch in stretches { is_side(stretch, holes) }

    // The stretches make one path, from `start` to `from`.
    invariant every i in 1..stretches.size { stretches[i].from == stretches[i - 1].to }
    invariant every stretch in stretches { stretch.from != from }
    invariant if stretches.is_empty() {
      from == start
    } else {
      stretches[0].from == start and stretches[stretches.size - 1].to == from and from != start
    }

    // Every hole is to the left of the way that the band arrived, or straight behind it.
    invariant every hole in holes { is_in_view(heading, from, hole) }

    to = next_corner(holes, from, proof_only(heading))
    stretches.push(Stretch { from, to })

    // No corner comes twice, so the holes run out.
    proof corners_run_out(stretches)
    if to == start { return Band { stretches } }
    proof next_corner_is_new(stretches, holes)
    prove every hole in holes { is_in_view(step(from, to), to, hole) } by {
      stays_in_view(from, to, hole)
    }

    spec heading = step(from, to)
    from = to
  }
}

// The lowest of the leftmost holes is always a corner.
fn first_corner(holes: [Hole]) -> Hole {
  require not holes.is_empty()

  claim holes.has(result)
  claim every hole in holes {
    result.x < hole.x or (result.x == hole.x and result.y <= hole.y)
  }

  var corner = holes[0]
  for hole in holes {
    if hole.x < corner.x or (hole.x == corner.x and hole.y < corner.y) { corner = hole }
  }

  corner
}

// Swings a stretch out from a corner until it wraps every hole.
fn next_corner(holes: [Hole], from: Hole, heading: ProofOnly<Step>) -> Hole {
  proved require heading.x != 0 or heading.y != 0
  proved require holes.has(from), every hole in holes { is_in_view(heading, from, hole) }
  claim holes.has(result)
  claim every hole in holes { is_wrapped(from, result, hole) }

  var to = from
  for index, hole in holes {
    // A swing never lets go of a hole that it has passed.
    invariant every earlier in holes[..index] { is_wrapped(from, to, earlier) }

    if not Stretch { from, to }.wraps(hole) {
      prove every earlier in holes[..index] { is_wrapped(from, hole, earlier) } by {
        swing_loses_nothing(heading, from, to, hole, earlier)
      }

      to = hole
    }
  }

  to
}

// The shoelace formula. The lemmas below say what it measures.
pub fn Band.area(self) -> Halves {
  claim never panics

  @stretches.sum(stretch => stretch.from.x * stretch.to.y - stretch.to.x * stretch.from.y)
}

// The area, in half squares, of the triangle that joins a stretch to a hole.
pub spec fn triangle(stretch: Stretch, apex: Hole) -> Int {
  bend(stretch.from, stretch.to, apex).abs()
}

pub spec fn are_in_line(holes: [Hole]) -> Bool {
  every a in holes {
    every b in holes {
      every c in holes { bend(a, b, c) == 0 }
    }
  }
}

// Join any of the holes to each side of the hull, and the triangles add up to the band's area.
pub proof fn area_is_exact(band: Band, holes: [Hole], apex: Hole) {
  require is_hull(band, holes), holes.has(apex)
  claim band.area() == band.stretches.sum(stretch => triangle(stretch, apex))
  claim band.area() >= 0

  area_from_any_apex(band, apex)
  prove every stretch in band.stretches { bend(stretch.from, stretch.to, apex) >= 0 }
}

// So no triangle is left out of that sum.
pub proof fn band_has_each_side(band: Band, holes: [Hole], side: Stretch) {
  require is_hull(band, holes), is_side(side, holes)
  claim band.stretches.has(side)

  spec at = furthest(band.stretches, step(side.from, side.to))
  furthest_corner_ends_side(band, holes, side, at)

  // The stretch ends where the side does, so it is that side.
  one_side_arrives(band.stretches[at], side, holes)
}

pub proof fn only_a_line_has_no_area(band: Band, holes: [Hole]) {
  require is_hull(band, holes)
  claim (band.area() == 0) == are_in_line(holes)

  spec first = band.stretches[0]
  area_is_exact(band, holes, first.from)
  if band.area() == 0 {
    prove every hole in holes { is_on(first, hole) } by { area_is_exact(band, holes, hole) }
    stretch_is_straight(first, holes)
  }

  if are_in_line(holes) {
    prove every stretch in band.stretches { triangle(stretch, first.from) == 0 }
  }
}

// A loose bound, which is only there to rule out overflow in sums of areas.
pub const area_limit = (columns * rows) * (columns * rows)

pub proof fn area_is_limited(band: Band) {
  require has_no_corner_twice(band.stretches)
  claim band.area() <= area_limit

  corners_run_out(band.stretches)
}

// What a band swept as it snapped in from a hole: the triangles between that hole and the stretches
// that now face it.
pub spec fn swept(band: Band, from: Hole) -> Int {
  band.stretches.sum(stretch => if is_left_of(stretch, from) { 0 } else { triangle(stretch, from) })
}

pub spec fn lacks_only(rest: [Hole], holes: [Hole], gone: Hole) -> Bool {
  holes.has(gone)
    and (every hole in rest { holes.has(hole) })
    and every hole in holes { hole == gone or rest.has(hole) }
}

// When a hole goes, the band loses the area that it sweeps, and so never grows.
pub proof fn loses_what_it_sweeps(
  before: Band,
  holes: [Hole],
  after: Band,
  rest: [Hole],
  gone: Hole,
) {
  require is_hull(before, holes), is_hull(after, rest), lacks_only(rest, holes, gone)
  claim before.area() - after.area() == swept(after, gone)
  claim swept(after, gone) >= 0

  area_from_any_apex(before, gone)
  area_from_any_apex(after, gone)
  far_sides_stay(before, holes, after, rest, gone)
  prove before.area() == before.stretches.sum(stretch => far_triangle(stretch, gone))
  prove after.area() + swept(after, gone)
    == after.stretches.sum(stretch => far_triangle(stretch, gone))
}

// Whether the hole is at a corner of the band, or along a straight stretch.
pub fn Band.touches(self, hole: Hole) -> Bool { @stretches.any(stretch => stretch.touches(hole)) }

// Whether the hole is inside the band, and clear of it.
pub fn Band.surrounds(self, hole: Hole) -> Bool {
  @stretches.all(stretch => stretch.side(hole) > 0)
}
