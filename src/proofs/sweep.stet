// Why a band loses just what it sweeps. Cut both bands into triangles from the hole that has gone.
// The stretches that have that hole on their inside are the same in both, and so are their
// triangles.
part of band

spec fn far_triangle(stretch: Stretch, apex: Hole) -> Int {
  max(bend(stretch.from, stretch.to, apex), 0)
}

proof fn fewer_triangles(few: [Stretch], many: [Stretch], apex: Hole) {
  require has_no_corner_twice(few)
  require every stretch in few { not is_left_of(stretch, apex) or many.has(stretch) }
  claim few.sum(stretch => far_triangle(stretch, apex))
    <= many.sum(stretch => far_triangle(stretch, apex))
  decreases few.size

  if few.last() is some(last) {
    spec others = few[..few.size - 1]
    if many.find(last) is some(at) {
      fewer_triangles(others, many.without(at), apex)
    } else {
      fewer_triangles(others, many, apex)
    }
  }
}

proof fn far_sides_stay(before: Band, holes: [Hole], after: Band, rest: [Hole], gone: Hole) {
  require is_hull(before, holes), is_hull(after, rest), lacks_only(rest, holes, gone)
  claim before.stretches.sum(stretch => far_triangle(stretch, gone))
    == after.stretches.sum(stretch => far_triangle(stretch, gone))

  prove every stretch in before.stretches {
    if is_left_of(stretch, gone) { after.stretches.has(stretch) }
  } by {
    band_has_each_side(after, rest, stretch)
  }

  prove every stretch in after.stretches {
    if is_left_of(stretch, gone) { before.stretches.has(stretch) }
  } by {
    band_has_each_side(before, holes, stretch)
  }

  fewer_triangles(before.stretches, after.stretches, gone)
  fewer_triangles(after.stretches, before.stretches, gone)
}
