// Why what's within one reach is within every longer one, so that reaches can be searched by
// halves.
part of outlines

proof fn outline_stays_within(one: Outline, other: Outline, shorter: Distance, longer: Distance) {
  require shorter <= longer, one.is_within(other, shorter)

  claim one.is_within(other, longer)

  prove every stretch in one.stretches {
    every its in other.stretches {
      if stretch.is_within(its, shorter) { stretch.is_within(its, longer) }
    }
  } by {
    stretch_stays_within(stretch, its, shorter, longer)
  }
}

proof fn stretch_stays_within(one: Stretch, other: Stretch, shorter: Distance, longer: Distance) {
  require shorter <= longer, one.is_within(other, shorter)

  claim one.is_within(other, longer)

  prove every a: Edge {
    every b: Edge {
      every low: Distance {
        every high: Distance {
          if low <= high and a.is_within(b, low) { a.is_within(b, high) }
        }
      }
    }
  } by {
    edge_stays_within(a, b, low, high)
  }
}

proof fn edge_stays_within(one: Edge, other: Edge, shorter: Distance, longer: Distance) {
  require shorter <= longer, one.is_within(other, shorter)

  claim one.is_within(other, longer)

  prove every edge: Edge {
    every point: Point {
      if edge.is_near(point, shorter) { edge.is_near(point, longer) }
    }
  } by {
    point_stays_near(edge, point, shorter, longer)
  }
}

proof fn point_stays_near(edge: Edge, point: Point, shorter: Distance, longer: Distance) {
  require shorter <= longer, edge.is_near(point, shorter)

  claim edge.is_near(point, longer)

  spec length_squared = dot(edge.start, edge.end, edge.end)
  prove length_squared >= 0
  prove shorter.units * shorter.units <= longer.units * longer.units
}
