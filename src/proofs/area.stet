// Why the shoelace formula measures the hull.
part of band

spec fn shoelace(stretch: Stretch) -> Int {
  stretch.from.x * stretch.to.y - stretch.to.x * stretch.from.y
}

// Moving the apex changes each triangle by terms that its two neighbors cancel.
proof fn path_from_any_apex(path: [Stretch], apex: Hole) {
  require path.size > 0, every i in 1..path.size { path[i].from == path[i - 1].to }
  claim path.sum(stretch => bend(stretch.from, stretch.to, apex))
    == path.sum(stretch => shoelace(stretch))
      + shoelace(Stretch { from: apex, to: path[0].from })
      + shoelace(Stretch { from: path[path.size - 1].to, to: apex })

  if path.size > 1 { path_from_any_apex(path[..path.size - 1], apex) }
}

proof fn area_from_any_apex(band: Band, apex: Hole) {
  require is_one_loop(band.stretches)
  claim band.area() == band.stretches.sum(stretch => bend(stretch.from, stretch.to, apex))

  path_from_any_apex(band.stretches, apex)
}

proof fn three_in_line(line: Stretch, a: Hole, b: Hole, c: Hole) {
  require is_on(line, a), is_on(line, b), is_on(line, c)
  claim bend(a, b, c) == 0

  Stretch { from, to } = line
  prove bend(a, b, c) * (to.x - from.x)
    == bend(from, to, a) * (c.x - b.x)
      + bend(from, to, b) * (a.x - c.x)
      + bend(from, to, c) * (b.x - a.x)
}

proof fn stretch_is_straight(line: Stretch, holes: [Hole]) {
  require every hole in holes { is_on(line, hole) }
  claim are_in_line(holes)

  prove every a in holes {
    every b in holes {
      every c in holes { bend(a, b, c) == 0 }
    }
  } by {
    three_in_line(line, a, b, c)
  }
}

// Why no side is left out. Take the corner that lies furthest out across a side. Its two
// stretches wrap every hole, so no hole lies further out, and that corner is the side's own end.

// Whether a is at least as far to the right of the heading as b, and in a tie, as far along it.
spec fn is_further(heading: Step, a: Hole, b: Hole) -> Bool {
  across_a = heading.x * a.y - heading.y * a.x
  across_b = heading.x * b.y - heading.y * b.x
  across_a < across_b
    or (across_a == across_b
      and heading.x * a.x + heading.y * a.y >= heading.x * b.x + heading.y * b.y)
}

// The position of the stretch that ends furthest out.
spec fn furthest(path: [Stretch], heading: Step) -> Int {
  require path.size > 0
  claim 0 <= result < path.size
  claim every stretch in path { is_further(heading, path[result].to, stretch.to) }

  last = path.size - 1
  if last == 0 { return 0 }
  best = furthest(path[..last], heading)
  if is_further(heading, path[best].to, path[last].to) { best } else { last }
}

spec fn opposite(a: Step) -> Step { Step { x: -a.x, y: -a.y } }

// A corner whose stretches both lead rightward wraps nothing to its left.
proof fn wedge_is_rightward(back: Step, on: Step, a: Step) {
  require is_rightward(back), is_rightward(on), is_rightward(opposite(a))
  require cross(on, back) >= 0,
    covers(on, a),
    cross(a, back) > 0 or (covers(back, a) and cross(a, back) == 0)
  claim a.x == 0 and a.y == 0

  prove cross(on, back) * a.x == cross(a, back) * on.x + cross(on, a) * back.x
}

proof fn furthest_corner_is_furthest(
  heading: Step,
  before: Hole,
  corner: Hole,
  after: Hole,
  hole: Hole,
) {
  require heading.x != 0 or heading.y != 0
  require is_further(heading, corner, before), is_further(heading, corner, after)
  require is_in_view(heading, hole, corner)
  require is_wrapped(corner, after, before),
    is_wrapped(before, corner, hole),
    is_wrapped(corner, after, hole)
  claim hole == corner

  spec back = step(corner, before)
  spec on = step(corner, after)
  spec a = step(corner, hole)
  spec scale = dot(heading, heading)
  wrapped_is_covered(corner, after, hole)
  wrapped_is_covered(corner, before, hole)
  turning_keeps_covers(heading, on, a)
  prove scale > 0
  prove cross(turned(heading, on), turned(heading, back)) == scale * cross(on, back)
  prove cross(turned(heading, a), turned(heading, back)) == scale * cross(a, back)
  prove cross(on, back) >= 0
  prove cross(a, back) == bend(before, corner, hole)
  prove is_rightward(opposite(turned(heading, a)))
  wedge_is_rightward(turned(heading, back), turned(heading, on), turned(heading, a))
}

proof fn furthest_corner_ends_side(band: Band, holes: [Hole], side: Stretch, at: Int) {
  require is_hull(band, holes), is_side(side, holes)
  require at == furthest(band.stretches, step(side.from, side.to))
  claim band.stretches[at].to == side.to

  spec last = band.stretches.size - 1
  spec arriving = band.stretches[at]
  spec leaving = band.stretches[if at == last { 0 } else { at + 1 }]
  prove is_side(arriving, holes) and is_side(leaving, holes)
  if side.from != side.to {
    spec heading = step(side.from, side.to)
    stays_in_view(side.from, side.to, arriving.to)
    furthest_corner_is_furthest(heading, arriving.from, arriving.to, leaving.to, side.to)
  }
}
