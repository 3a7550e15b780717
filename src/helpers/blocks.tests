// Blocks with a gap at 147-199, for the tests that fill it or keep it from being filled.
import server/scenarios { Peers }
import ./configs { declare_fill_gaps, declare_stretches }
import ./counties { Counties, on_main, segment }

with Peers = Counties.new()

// Alder lists 101-145 too, and Birch lists Oak St.
pub fn list_main_street(alder: [Text], birch: [Text] = []) {
  Peers.list_segments(
    [on_main("A1", 101, 145)] + alder,
    [segment("B1", "Oak St", 1, 9, "3")] + birch,
  )
}

// Alder lists 101-145 and 201-245 of the street, and Birch lists Oak St too. The gap between them
// is tried as the longest that can be filled, and with room to spare.
pub fn join_blocks(street: Str, stretches: [Text], birch: [Text] = []) {
  Peers.list_segments(
    [segment("A1", street, 101, 145, "1"), segment("A2", street, 201, 245, "1")],
    [segment("B1", "Oak St", 1, 9, "3")] + birch,
  )
  declare_fill_gaps(each(27, 49))
  declare_stretches(stretches)
}

pub const first_gap = "gap: MILLTON, MAIN ST, odd 147-199"
pub const first_filled = "filled: MILLTON, MAIN ST, odd 147-199: alder/1"
