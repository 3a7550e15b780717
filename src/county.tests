fn page(ids: [Int], total: Int = 3, edition: Str = "7", county: Str = "alder") -> web.SendResult {
  listed = ids.map(id => Segment { id: "{id}", street: "Main St", left: none, right: none })
  web.reply(200, json.encode(Page { county, edition, total, segments: listed }))
}

// Returns the ids that were downloaded, or why they weren't.
fn outcome(take replies: List<web.SendResult>) -> Text {
  var http = web.FakeHttp { replies }
  alder = County { name: "alder", site: web.site("https://alder.example") }
  with Http = edit http {
    listing = alder.download() catch e { return e.operator_message() }
    listing.segments.map(segment => segment.id).join(" ")
  }
}

test "pages are joined, and a busy server is asked again" {
  expect outcome([page([1, 2]), web.reply(503), page([3])]) == "1 2 3"
}

test "a page gets four tries, and no more" {
  busy = web.reply(503)
  expect outcome([busy, busy, busy, page([1, 2, 3])]) == "1 2 3"
  expect outcome([busy, busy, busy, busy, page([1, 2, 3])]).contains("503")
}

test "a listing that stops early is refused" {
  expect outcome([page([1, 2]), page([])]) == "the listing stopped after 2 of 3 segments"
  expect outcome([page([1, 2]), web.reply(404)]).contains("404")
  expect outcome([page([1, 2]), web.reply(200, `{"county":"alder","edi`)]).contains("JSON")
}

test "pages of different editions aren't mixed" {
  later = each(page([3], edition: "8"), page([3, 4], total: 4), page([3], county: "birch"))
  expect outcome([page([1, 2]), later]) == "the listing changed during the download"
}

test "a repeated segment doesn't make up for a missing one" {
  expect outcome([page([1, 2]), page([2])]) == "segment 2 came twice"
}

test "a total that's too low is refused" {
  expect outcome([page([1, 2]), page([3, 4])]) == "the server sent 4 segments, but its total is 3"
}

test "an empty listing is refused, and so is another county's" {
  expect outcome([page([], total: 0)]) == "the listing is empty"
  expect outcome([page([1, 2, 3], county: "birch")]) == "the server lists the county birch"
}
