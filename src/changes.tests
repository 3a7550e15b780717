fn changed(before: [Str], after: [Str]) -> List<Text> {
  between(table_of(before), table_of(after)).map(((place, change)) => {
    "{place.describe(change.span)}: {change.before else "none"} to {change.after else "none"}"
  })
}

fn table_of(rows: [Str]) -> Table {
  dispatch.from_csv("town,street,side,from,to,station\n" + rows.join("\n"))
}

test "only the part of a range that moves is listed" {
  expect changed(["T,A,odd,1,99,x"], ["T,A,odd,1,49,x", "T,A,odd,51,61,y", "T,A,odd,63,99,x"])
    == ["T, A, odd 51-61: x to y"]
}

test "splitting a range isn't a change" {
  expect changed(["T,A,odd,1,99,x"], ["T,A,odd,1,49,x", "T,A,odd,51,99,x"]).is_empty()
}

test "ranges that come and go are listed, side by side and town by town" {
  expect changed(["U,A,odd,1,9,x", "T,A,even,2,8,x"], ["T,A,odd,1,9,x", "T,A,even,4,10,x"]) == [
    "T, A, odd 1-9: none to x",
    "T, A, even 2-2: x to none",
    "T, A, even 10-10: none to x",
    "U, A, odd 1-9: x to none",
  ]
}
