// Which maps the command refuses, and how near to those a map may come.
import server/scenarios
import ./farms { Farm, printed, refusal, square }

// A is cut the day after its neighbor is sprayed, with 30 m of drift. The map has to list both.
fn sprayed_next_door(blocks: [(Str, Text)]) -> Farm {
  var farm = Farm.unmapped()
  for (id, outline) in blocks { farm.block(id, outline) }
  farm.spray("T1", "2027-03-01", "Clor 48", ["Neighbor"], drift: 30)
  farm.cut("H1", "A", "2027-03-02")
  farm.pack("L1", ["H1"])
  farm.buyer("Hamburg", [`"banned": ["chlorpyrifos"]`])
  farm
}

const block_a = "[[620000, 9640000], [620100, 9640000], [620100, 9640100], [620000, 9640100]]"
const next_door = "[[620110, 9640000], [620210, 9640000], [620210, 9640100], [620110, 9640100]]"

fn expect_no_report(farm: Farm, message: Str) {
  for command in ["lots", "harvests", "exposures", "samples"] {
    expect farm.run(command) == refusal(message)
  }
}

test "a block whose corners are out of order prints no verdict" with scenarios {
  // The neighbor's field is 20 m from the middle of A's east side, which the mistake removes.
  crossed = "[[620600, 9640000], [620800, 9640000], [620600, 9640200], [620800, 9640200]]"
  neighbor = "[[620820, 9640100], [621000, 9640000], [621000, 9640200]]"
  expect sprayed_next_door([("A", crossed), ("Neighbor", neighbor)]).run("harvests", "H1")
    == refusal("the outline of A runs into itself between [620800, 9640000] and [620600, 9640200]")
}

test "blocks that overlap print no report, even if nothing was cut or sprayed on them"
    with scenarios {
  around_a = "[[619900, 9639900], [620105, 9639900], [620105, 9640900], [619900, 9640900]]"
  wide = "[[630000, 9640100], [630500, 9640100], [630500, 9640140], [630000, 9640140]]"
  tall = "[[630060, 9640600], [630090, 9640600], [630090, 9639600], [630060, 9639600]]"
  north = "[[630500, 9640000], [630700, 9640000], [630700, 9640200], [630500, 9640200]]"
  norte = "[[630500, 9640200], [630700, 9640200], [630700, 9640000], [630500, 9640000]]"
  (added, names): (List<(Str, Text)>, Str) = each(
    ([("Farm", around_a)], `"Farm" and "A"`),
    ([("Wide", wide), ("Tall", tall)], `"Wide" and "Tall"`),
    ([("North", north), ("Norte", norte)], `"North" and "Norte"`),
  )

  farm = sprayed_next_door(added + [("A", block_a), ("Neighbor", next_door)])
  expect_no_report(farm, "the blocks {names} overlap by more than 5% of the smaller one's area")
}

test "blocks that share a sliver or a border count as touching" with scenarios {
  // East shares 4% of A, and Ell runs around A's southwest corner.
  east = "[[620192, 9640000], [620292, 9639800], [620292, 9640400], [620192, 9640200]]"
  ell = "[[619900, 9639900], [620150, 9639900], [620150, 9640000], [620000, 9640000],"
    + "[620000, 9640200], [619900, 9640200]]"

  var farm = Farm.unmapped()
  farm.block("East", east)
  farm.block("Ell", ell)
  farm.block("A", square(620_000, 9_640_000, side: 200))
  farm.spray("T4", "2027-02-01", "Clor 48", ["East", "Ell"])
  farm.spray("T5", "2027-02-02", "Manco 80", ["East"], drift: 1)
  farm.spray("T1", "2027-02-01", "Manco 80", ["A"], units: 1.5, drift: 30)
  farm.cut("H1", "A", "2027-03-01")

  expect farm.run("exposures", "H1") == printed("""
    Harvest H1
      mancozeb
        T5: drift on 2027-02-02
        T1: 1200 g/ha on 2027-02-01
    """)
}

test "a map that spans over 300 km prints no report" with scenarios {
  swapped = "[[9640000, 620110], [9640000, 620210], [9640100, 620210], [9640100, 620110]]"
  far = "[[620000, 9939900], [620100, 9939900], [620100, 9940000.01], [620000, 9940000.01]]"
  (blocks, ends): (List<(Str, Text)>, Str) = each(
    ([("A", block_a), ("Neighbor", swapped)], `"A" to "Neighbor"`),
    ([("Faraway", far), ("A", block_a), ("Neighbor", next_door)], `"A" to "Faraway"`),
  )

  expect_no_report(
    sprayed_next_door(blocks),
    "the map spans more than 300 km, from {ends}, so it isn't all on one grid",
  )
}

test "a map in degrees prints no report, even if rounding has tangled an outline" with scenarios {
  outline = each(
    "[[-79.92, -3.26], [-79.91, -3.26], [-79.91, -3.25], [-79.92, -3.25]]",
    "[[-79.92, -3.26], [-79.92, -3.26], [-79.92, -3.25], [-79.92, -3.25]]",
  )
  neighbor = "[[-79.72, -3.26], [-79.71, -3.26], [-79.71, -3.25], [-79.72, -3.25]]"

  expect_no_report(
    sprayed_next_door([("A", outline), ("Neighbor", neighbor)]),
    `the block "A" spans less than 1 m both ways, so it isn't on a grid in meters`,
  )
}

test "a map may span just 300 km both ways, and a block just 1 m one way" with scenarios {
  small = "[[620110, 9640000], [620111, 9640000], [620111, 9640000.5], [620110, 9640000.5]]"
  far = "[[320111, 9939900], [320211, 9939900], [320211, 9940000], [320111, 9940000]]"
  farm = sprayed_next_door([("A", block_a), ("Neighbor", small), ("Faraway", far)])

  expect farm.run("lots") == printed("""
    Lot L1
      refused: Hamburg (no date to wait for)
        H1, chlorpyrifos: banned
          T1: drift on 2027-03-01
    """)
}
