// Why one sweep over the holes finds the next corner. Seen from a corner, all the holes lie within
// less than half a turn, and within that range "further clockwise" is transitive.
part of band

spec data Step { x: Int, y: Int }

spec fn step(from: Hole, to: Hole) -> Step { Step { x: to.x - from.x, y: to.y - from.y } }
spec fn cross(a: Step, b: Step) -> Int { a.x * b.y - a.y * b.x }
spec fn dot(a: Step, b: Step) -> Int { a.x * b.x + a.y * b.y }

spec fn is_wrapped(from: Hole, to: Hole, hole: Hole) -> Bool {
  is_left_of(Stretch { from, to }, hole) or is_on(Stretch { from, to }, hole)
}

// To the left of the heading, or straight behind.
spec fn is_behind_or_left(heading: Step, a: Step) -> Bool {
  cross(heading, a) > 0 or (cross(heading, a) == 0 and dot(heading, a) <= 0)
}

// True of every hole when the band arrives at a corner with this heading.
spec fn is_in_view(heading: Step, corner: Hole, hole: Hole) -> Bool {
  is_behind_or_left(heading, step(corner, hole))
}

// `is_wrapped`, for steps from the corner.
spec fn covers(a: Step, b: Step) -> Bool {
  cross(a, b) > 0 or (cross(a, b) == 0 and dot(b, b) <= dot(a, b))
}

proof fn stays_in_view(from: Hole, to: Hole, hole: Hole) {
  require is_wrapped(from, to, hole)
  claim is_in_view(step(from, to), to, hole)
}

proof fn covers_in_line(a: Step, b: Step) {
  require cross(a, b) == 0
  claim covers(a, b) == (min(0, a.x) <= b.x <= max(0, a.x) and min(0, a.y) <= b.y <= max(0, a.y))

  spec past_x = b.x * (b.x - a.x)
  spec past_y = b.y * (b.y - a.y)
  spec root = b.y * (b.x - a.x)
  prove root == b.x * (b.y - a.y)

  // Their product is a square, so the two can't have opposite signs.
  prove past_x * past_y == root * root
  prove past_x * past_y >= 0
  prove (past_x + past_y <= 0) == (past_x <= 0 and past_y <= 0)
}

proof fn wrapped_is_covered(from: Hole, to: Hole, hole: Hole) {
  claim is_wrapped(from, to, hole) == covers(step(from, to), step(from, hole))

  if bend(from, to, hole) == 0 { covers_in_line(step(from, to), step(from, hole)) }
}

spec fn is_rightward(a: Step) -> Bool { a.x > 0 or (a.x == 0 and a.y >= 0) }

proof fn covers_is_transitive(a: Step, b: Step, c: Step) {
  require is_rightward(a), is_rightward(b), is_rightward(c)
  require covers(a, c), not covers(a, b)
  claim covers(b, c)
  prove cross(b, c) * a.x + cross(c, a) * b.x + cross(a, b) * c.x == 0

  if cross(a, b) == 0 { covers_in_line(a, b) }
  if cross(b, c) == 0 {
    if c.x != 0 or c.y != 0 {
      prove cross(a, c) == 0
      prove min(0, b.x) <= a.x <= max(0, b.x) and min(0, b.y) <= a.y <= max(0, b.y)
    }
  }
}

// Turns and scales the board so that the heading points down.
spec fn turned(heading: Step, a: Step) -> Step {
  Step { x: cross(heading, a), y: -dot(heading, a) }
}

proof fn turning_keeps_covers(heading: Step, a: Step, b: Step) {
  require heading.x != 0 or heading.y != 0
  claim covers(turned(heading, a), turned(heading, b)) == covers(a, b)

  spec scale = dot(heading, heading)
  prove cross(turned(heading, a), turned(heading, b)) == scale * cross(a, b)
  prove dot(turned(heading, a), turned(heading, b)) == scale * dot(a, b)
  prove dot(turned(heading, b), turned(heading, b)) == scale * dot(b, b)
}

proof fn swing_loses_nothing(heading: Step, from: Hole, to: Hole, further: Hole, hole: Hole) {
  require heading.x != 0 or heading.y != 0
  require is_in_view(heading, from, to),
    is_in_view(heading, from, further),
    is_in_view(heading, from, hole)
  require is_wrapped(from, to, hole), not is_wrapped(from, to, further)
  claim is_wrapped(from, further, hole)

  spec a = step(from, to)
  spec b = step(from, further)
  spec c = step(from, hole)
  wrapped_is_covered(from, to, further)
  turning_keeps_covers(heading, b, c)
  covers_is_transitive(turned(heading, a), turned(heading, b), turned(heading, c))
}

// Why the wrapping ends. Only one side leads to each corner, so the first corner that the band
// reaches again is its start, and there are only so many holes.

proof fn one_side_arrives(a: Stretch, b: Stretch, holes: [Hole]) {
  require is_side(a, holes), is_side(b, holes), a.to == b.to
  claim a == b
}

proof fn next_corner_is_new(path: [Stretch], holes: [Hole]) {
  require path.size > 0, has_no_corner_twice(path)
  require every stretch in path { is_side(stretch, holes) }
  require every i in 1..path.size { path[i].from == path[i - 1].to }
  require path[path.size - 1].to != path[0].from
  claim every stretch in path { stretch.from != path[path.size - 1].to }

  spec last = path[path.size - 1]
  prove every i in 1..path.size { path[i].from != last.to } by {
    if path[i].from == last.to { one_side_arrives(path[i - 1], last, holes) }
  }
}

proof fn corners_run_out(path: [Stretch]) {
  require has_no_corner_twice(path)
  claim path.size <= columns * rows

  pigeonhole_in_range(
    path,
    stretch => (stretch.from.y - 1) * columns + stretch.from.x - 1,
    0,
    columns * rows,
  )
}
