fn page(ids: [Int], total: Int = 3, edition: Str = "7", county: Str = "alder") -> web.SendResult {
  listed = ids.map(id => Segment { id: "{id}", street: "Main St", left: none, right: none })
  web.reply(200, json.encode(Sent { county, edition, total, segments: listed }))
}

// Returns the ids that were downloaded, or why they weren't.
fn outcome(take replies: List<web.SendResult>) -> Text {
  var http = web.FakeHttp { replies }
  outcome_from(edit http)
}

fn outcome_from(edit http: web.FakeHttp) -> Text {
  alder = County { name: "alder", site: web.site("https://alder.example") }
  with Http = edit http {
    listing = alder.download() catch e { return e.operator_message() }
    listing.entries.map(entry => entry.segment.id).join(" ")
  }
}

test "pages are joined, and a busy server is asked again" {
  expect outcome([page([1, 2]), web.reply(503), page([3])]) == "1 2 3"
}

test "a page is asked for as JSON" {
  var http = web.FakeHttp { replies: [page([1, 2, 3])] }
  expect outcome_from(edit http) == "1 2 3"
  expect http.sent[0].header("accept") == "application/json"
}

test "a page gets four tries, and no more" {
  busy = web.reply(503)
  expect outcome([busy, busy, busy, page([1, 2, 3])]) == "1 2 3"
  expect outcome([busy, busy, busy, busy, page([1, 2, 3])]).contains("503")
}

test "a listing that stops early is refused" {
  expect outcome([page([1, 2]), page([])]) == "the listing stopped after 2 of 3 segments"
  expect outcome([page([1, 2]), web.reply(404)]).contains("404")
  expect outcome([page([1, 2]), web.reply(200, `{"county":"alder","edi`)]).contains("JSON")
}

test "pages of different editions aren't mixed" {
  later = each(page([3], edition: "8"), page([3, 4], total: 4), page([3], county: "birch"))
  expect outcome([page([1, 2]), later]) == "the listing changed during the download"
}

test "a repeated segment doesn't make up for a missing one" {
  expect outcome([page([1, 2]), page([2])]) == "segment 2 came twice"
}

type Id = Int where 0 <= it <= 20
type Ids = List<Id> where 1 <= it.size <= 4

test "wherever an id first repeats, it's named and no later page is asked for" (
  drawn: List<Ids>,
  is_total_huge: Bool,
) {
  // With this last page, some id is sure to repeat.
  pages = drawn.map(ids => ids.map(id => Int(id))) + [[0, 0]]
  total = if is_total_huge { 1_000_000_000 } else { pages.sum(ids => ids.size) }
  var http = web.FakeHttp { replies: pages.map(ids => page(ids, total)) }
  message = outcome_from(edit http)

  var earlier = List<Int>()
  for at, ids in pages {
    for id in ids {
      if earlier.has(id) {
        expect http.sent.size == at + 1 and message == "segment {id} came twice"
        return
      }

      earlier.push(id)
    }
  }

  panic("the last page has a repeat")
}

test "a repeated id is named, whatever else is wrong with its page" {
  later = each(page([1, 2]), page([1], edition: "8"), page([1, 3], total: 4))
  expect outcome([page([1, 2]), later]) == "segment 1 came twice"
}

test "a total that's too low is refused" {
  expect outcome([page([1, 2]), page([3, 4])]) == "the server sent 4 segments, but its total is 3"
}

test "an empty listing is refused, and so is another county's" {
  expect outcome([page([], total: 0)]) == "the listing is empty"
  expect outcome([page([1, 2, 3], county: "birch")]) == "the server lists the county birch"
}
