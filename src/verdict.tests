import ./numbers { Span }

const block = Span { start: 50, end: 100 }

fn claims(stations: [Station?]) -> List<Ranged<Claim>> {
  stations.map(station => Ranged {
    span: block,
    value: Claim { county: "alder", segment: "1", station },
  })
}

fn agreed(station: Station, instead_of: Station) -> Ranged<Agreement> {
  Ranged { span: block, value: Agreement { id: "BA-1", station, instead_of: [instead_of] } }
}

test "claims that name one station aren't a conflict" {
  expect decide(claims(["alder/1"]), [], :any_station) == :undisputed("alder/1")
  expect decide(claims([none, "alder/1", "alder/1"]), [], :any_station) == :undisputed("alder/1")
}

test "an agreement gives no station to an address that none claims" {
  expect decide([], [agreed("alder/1", "birch/1")], :any_station) == :unclaimed
  expect decide(claims([none]), [agreed("alder/1", "birch/1")], :any_station) == :unclaimed
}

test "a conflict needs an agreement, however many claims one station has" {
  rivals = claims(["alder/1", "alder/1", "birch/1"])
  expect decide(rivals, [], :any_station) == :disputed
  expect decide(rivals, [agreed("birch/1", "alder/1")], :any_station).station() == "birch/1"
}

test "an agreement about other stations settles nothing" {
  agreement = agreed("alder/1", "birch/1")
  expect decide(claims(["alder/1", "birch/1", "birch/2"]), [agreement], :any_station) == :disputed
  expect decide(claims(["alder/2", "birch/1"]), [agreement], :any_station) == :disputed
}

test "agreements that contradict each other settle nothing" {
  both = [agreed("alder/1", "birch/1"), agreed("birch/1", "alder/1")]
  expect decide(claims(["alder/1", "birch/1"]), both, :any_station) == :disputed
}

test "a station that isn't on the roster never responds, but is still a rival" {
  only_birch = Roster.only(Set<Station>.of(["birch/1"]))
  rivals = claims(["alder/1", "birch/1"])
  expect decide(claims([none, "alder/1", "alder/1"]), [], only_birch) == :unknown_station
  expect decide(rivals, [], only_birch) == :disputed
  expect decide(rivals, [agreed("alder/1", "birch/1")], only_birch) == :disputed
  expect decide(rivals, [agreed("birch/1", "alder/1")], only_birch).station() == "birch/1"
}
