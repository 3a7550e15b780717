fn claimed(sides: Str, street: Str = "Main Street") -> List<Text> {
  segment = json.decode<Segment>("\{\"id\":\"1\",\"street\":\"{street}\",{sides}}")
  segment.claims("alder").map(((place, item)) => {
    "{place.describe(item.span)} {item.value.station else "none"}"
  })
}

test "a reversed segment makes the same claims" {
  drawn_north = claimed(
    `"left":{"town":"T","from":1,"to":9,"station":"1"},"right":{"town":"U","from":2,"to":8}`
  )
  drawn_south = claimed(
    `"left":{"town":"U","from":8,"to":2},"right":{"town":"T","from":9,"to":1,"station":"1"}`
  )
  expect drawn_north == ["T, MAIN ST, odd 1-9 alder/1", "U, MAIN ST, even 2-8 none"]
  expect drawn_south.sorted() == drawn_north
}

test "a frontage with both parities claims both sides" {
  expect claimed(`"left":{"town":"T","from":4,"to":1,"parity":"both","station":"1"}`)
    == ["T, MAIN ST, odd 1-3 alder/1", "T, MAIN ST, even 2-4 alder/1"]
  expect claimed(`"left":{"town":"T","from":4,"to":4,"parity":"both","station":"1"}`)
    == ["T, MAIN ST, even 4-4 alder/1"]
}

test "a range whose side is in doubt is refused" {
  sides = each(
    `"left":{"town":"T","from":1,"to":8}`,
    `"left":{"town":"T","from":2,"to":8,"parity":"odd"}`,
    `"right":{"town":"T","from":1,"to":9,"parity":"even"}`,
  )
  expect claimed(sides) fails Problem.mixed_parity
}

test "only a segment with houses needs a street and a town" {
  expect claimed(`"left":{"town":"","from":0,"to":0},"right":null`, street: "").is_empty()
  expect claimed(`"left":{"town":"T","from":0,"to":2}`, street: " ") fails Problem.no_street
  expect claimed(`"left":{"town":"","from":0,"to":2}`) fails Problem.no_town
}

// Every way that a county can write a name, or leave it out.
table Written | value: Str? {
  named       | `"Oak"`
  blank       | `" "`
  null        | "null"
  missing     | none
}

fn Written.as_field(self, key: Str) -> Text {
  if @value is some(value) { "\"{key}\":{value}," } else { "" }
}

data DrawnSide { town: Written, has_houses: Bool }

fn side_field(key: Str, side: DrawnSide?, house: Int) -> Text {
  DrawnSide { town, has_houses } = side else return ""
  number = if has_houses { house } else { 0 }
  "\"{key}\":\{{town.as_field("town")}\"from\":{number},\"to\":{number}},"
}

test "however a name is left out, it's only needed where there are houses" {
  var sides: List<DrawnSide?> = [none]
  for town in Written.all {
    sides.append([DrawnSide { town, has_houses: false }, DrawnSide { town, has_houses: true }])
  }

  (street, left, right) = (each(Written.all), each(sides), each(sides))
  fields = street.as_field("street") + side_field("left", left, 1) + side_field("right", right, 2)
  segment = json.decode<Segment>("\{{fields}\"id\":\"1\"}")
  built_up = [left, right].filter_map(side => side).filter(side => side.has_houses)
  if not built_up.is_empty() and street is not :named {
    expect segment.claims("alder") fails Problem.no_street
  } else if built_up.any(side => side.town is not :named) {
    expect segment.claims("alder") fails Problem.no_town
  } else {
    expect segment.claims("alder").size == built_up.size
  }
}

test "a side still needs both of its numbers" {
  side = each(`{}`, `{"from":0}`, `{"town":"T","to":0}`, `{"town":"T","from":null,"to":0}`)
  expect claimed("\"left\":{side}") fails json.Error { .. }
}

test "a station is the listing county's unless it says otherwise" {
  expect claimed(`"left":{"town":"T","from":1,"to":1,"station":" 3 ","station_county":"birch"}`)
    == ["T, MAIN ST, odd 1-1 birch/3"]
  expect claimed(`"left":{"town":"T","from":1,"to":1,"station":"3","station_county":""}`)
    == ["T, MAIN ST, odd 1-1 alder/3"]
  expect claimed(`"left":{"town":"T","from":1,"to":1,"station":" ","station_county":"birch"}`)
    == ["T, MAIN ST, odd 1-1 none"]
}
