// Puts the counties' claims together into a candidate table.
import ./dispatch { StreetSide, Table }
import ./numbers { Side }
import ./renames { Renames }
import ./survey { Finding }
import ./sweep { Ranged }
import ./verdict { Agreement, Claim }

// The findings are sorted by town, street, side and number.
pub data Candidate { lookup: Table, findings: List<(StreetSide, Finding)> }

pub fn assemble(
  claims: [(StreetSide, Ranged<Claim>)],
  agreements: [(StreetSide, Ranged<Agreement>)],
  renames: Renames,
) -> Candidate {
  claims_on = by_side(claims, renames)
  agreements_on = by_side(agreements, renames)

  var lookup = Table {}, findings = List<(StreetSide, Finding)>()
  for place in dispatch.in_order(claims_on.keys()) {
    found = survey.survey(claims_on[place], agreements_on.get(place) else [])
    lookup.sides[place] = found.coverage
    for finding in found.findings { findings.push((place, finding)) }
  }

  add_former_names(edit lookup, renames)
  Candidate { lookup, findings }
}

fn by_side<T: Copy>(items: [(StreetSide, T)], renames: Renames) -> Map<StreetSide, List<T>> {
  var groups = Map<StreetSide, List<T>>()
  for (place, item) in items { groups.get_or_insert(renames.current(place), []).push(item) }
  groups
}

// Callers go on using a street's old name for years, so it gets the same rows as the new one.
fn add_former_names(edit lookup: Table, renames: Renames) {
  for (town, former), current in renames.latest {
    for side in Side.all {
      stations = lookup.sides.get(StreetSide { town, street: current, side }) else continue
      lookup.sides[StreetSide { town, street: former, side }] = stations
    }
  }
}
