fn claimed(sides: Str, street: Str = "Main Street") -> List<Text> {
  segment = json.decode<Segment>("\{\"id\":\"1\",\"street\":\"{street}\",{sides}}")
  segment.claims("alder").map(((place, item)) => {
    "{place.describe(item.span)} {item.value.station else "none"}"
  })
}

test "a reversed segment makes the same claims" {
  drawn_north = claimed(
    `"left":{"town":"T","from":1,"to":9,"station":"1"},"right":{"town":"U","from":2,"to":8}`
  )
  drawn_south = claimed(
    `"left":{"town":"U","from":8,"to":2},"right":{"town":"T","from":9,"to":1,"station":"1"}`
  )
  expect drawn_north == ["T, MAIN ST, odd 1-9 alder/1", "U, MAIN ST, even 2-8 none"]
  expect drawn_south.sorted() == drawn_north
}

test "a frontage with both parities claims both sides" {
  expect claimed(`"left":{"town":"T","from":4,"to":1,"parity":"both","station":"1"}`)
    == ["T, MAIN ST, odd 1-3 alder/1", "T, MAIN ST, even 2-4 alder/1"]
  expect claimed(`"left":{"town":"T","from":4,"to":4,"parity":"both","station":"1"}`)
    == ["T, MAIN ST, even 4-4 alder/1"]
}

test "a range whose side is in doubt is refused" {
  sides = each(
    `"left":{"town":"T","from":1,"to":8}`,
    `"left":{"town":"T","from":2,"to":8,"parity":"odd"}`,
    `"right":{"town":"T","from":1,"to":9,"parity":"even"}`,
  )
  expect claimed(sides) fails Problem.mixed_parity
}

test "only a segment with houses needs a street and a town" {
  expect claimed(`"left":{"town":"","from":0,"to":0},"right":null`, street: "").is_empty()
  expect claimed(`"left":{"town":"T","from":0,"to":2}`, street: " ") fails Problem.no_street
  expect claimed(`"left":{"town":"","from":0,"to":2}`) fails Problem.no_town
}

test "a station is the listing county's unless it says otherwise" {
  expect claimed(`"left":{"town":"T","from":1,"to":1,"station":" 3 ","station_county":"birch"}`)
    == ["T, MAIN ST, odd 1-1 birch/3"]
  expect claimed(`"left":{"town":"T","from":1,"to":1,"station":"3","station_county":""}`)
    == ["T, MAIN ST, odd 1-1 alder/3"]
  expect claimed(`"left":{"town":"T","from":1,"to":1,"station":" ","station_county":"birch"}`)
    == ["T, MAIN ST, odd 1-1 none"]
}
