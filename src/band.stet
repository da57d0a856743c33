// The rubber band: the convex hull of some holes, as a loop of straight stretches.
import ./grid { Halves, Hole }

// The band runs counterclockwise, so the inside is to the left of each stretch.
pub data Stretch { from: Hole, to: Hole }

// Around holes that are all in line, the band has a stretch there and a stretch back. Around a
// single hole, it has one stretch of no length.
pub data Band { stretches: List<Stretch> }

// Positive if the hole is to the left of the stretch, and zero if it's in line with it.
pub fn Stretch.side(self, hole: Hole) -> Int {
  (@to.x - @from.x) * (hole.y - @from.y) - (@to.y - @from.y) * (hole.x - @from.x)
}

// Whether the hole is on the stretch itself, counting both ends.
pub fn Stretch.touches(self, hole: Hole) -> Bool {
  @side(hole) == 0
    and (@from.x - hole.x) * (@to.x - hole.x) + (@from.y - hole.y) * (@to.y - hole.y) <= 0
}

fn Stretch.holds(self, hole: Hole) -> Bool { @side(hole) > 0 or @touches(hole) }

// Wraps the band around the holes, one corner at a time.
pub fn wrap(holes: [Hole]) -> Band {
  require not holes.is_empty()

  start = first_corner(holes)
  var stretches = List<Stretch>(), from = start
  loop {
    to = next_corner(holes, from)
    stretches.push(Stretch { from, to })
    if to == start { return Band { stretches } }
    from = to
  }
}

// The lowest of the leftmost holes is always a corner.
fn first_corner(holes: [Hole]) -> Hole {
  require not holes.is_empty()

  var corner = holes[0]
  for hole in holes {
    if hole.x < corner.x or (hole.x == corner.x and hole.y < corner.y) { corner = hole }
  }

  corner
}

// Swings a stretch out from a corner until it holds every hole.
fn next_corner(holes: [Hole], from: Hole) -> Hole {
  var to = from
  for hole in holes {
    if not Stretch { from, to }.holds(hole) { to = hole }
  }

  to
}

// The shoelace formula.
pub fn Band.area(self) -> Halves {
  @stretches.sum(stretch => stretch.from.x * stretch.to.y - stretch.to.x * stretch.from.y)
}

// Whether the hole is at a corner of the band, or along a straight stretch.
pub fn Band.touches(self, hole: Hole) -> Bool { @stretches.any(stretch => stretch.touches(hole)) }

// Whether the hole is inside the band, and clear of it.
pub fn Band.surrounds(self, hole: Hole) -> Bool {
  @stretches.all(stretch => stretch.side(hole) > 0)
}
