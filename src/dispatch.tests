const header = "town,street,side,from,to,station\n"

test "a table is written sorted, with touching rows joined" {
  text = header
    + "MILLTON,OAK ST,even,0,0,\"alder/1,2\"\n"
    + "MILLTON,MAIN ST,even,100,198,birch/3\n"
    + "MILLTON,MAIN ST,odd,201,299,alder/1\n"
    + "MILLTON,MAIN ST,odd,101,199,alder/1\n"
  expect from_csv(text).to_csv()
    == header
      + "MILLTON,MAIN ST,odd,101,299,alder/1\n"
      + "MILLTON,MAIN ST,even,100,198,birch/3\n"
      + "MILLTON,OAK ST,even,0,0,\"alder/1,2\"\n"
}

test "a table reads back as it was written" (rows: List<(StreetSide, HouseNumber, Station)>) {
  var written = Table {}
  for (place, number, station) in rows {
    span = numbers.span_between(place.side, number / 2, number) else continue
    var stations = Coverage.new()
    stations.add(span, station)
    written.sides[place] = stations
  }

  expect from_csv(written.to_csv()) == written
}

test "a side with many rows reads back as it was written" (
  place: StreetSide,
  rows: List<(u8, u8, Station)>,
) {
  var stations = Coverage.new()
  for (skipped, extra, station) in rows {
    start = stations.end() + Int(skipped)
    stations.add(Span { start, end: start + Int(extra) + 1 }, station)
  }

  var written = Table {}
  written.sides[place] = stations
  expect from_csv(written.to_csv()).coverage_of(place) == stations
}

test "a county's text can't add a row or a column" {
  text: Station =
    each("a\nT,S,odd,3,3,b", "a\r\n", "a\r", "a,b", "\"a", " a ", "=a", "#a", "\u{feff}a")
  var stations = Coverage.new(), written = Table {}
  stations.add(Span { start: 0, end: 1 }, text)
  written.sides[StreetSide { town: text, street: text, side: :odd }] = stations
  expect from_csv(written.to_csv()) == written
}

test "a damaged table is refused" {
  rows = each(
    "A,B,odd,1,9,alder/1\nA,B,odd,9,11,birch/1\n",
    "A,B,odd,1,8,alder/1\n",
    "A,B,left,1,9,alder/1\n",
    "A,B,odd,-1,9,alder/1\n",
    "A,B,odd,1,9,\n",
    "A,B,odd,1",
  )
  expect from_csv(header + rows) fails error.Error { .. }
}

test "an empty file isn't an empty table" {
  expect from_csv(each("", "<html>\n")) fails error.Error { .. }
  expect from_csv(header) == Table {}
}
