// Downloads a county's listing, a page at a time, and makes sure that it's all there.
import error
import json { Json }
import web
import ./segments { Entry, Segment }

const page_size = 1000

pub data County { name: Text, site: web.Site }

// All of one edition of a county's segments. Only `download` can make one.
pub type Listing {
  pub readonly county: Text,
  pub readonly edition: Text,
  pub readonly entries: List<Entry>,
}

// A page as a county sends it.
data Sent { county: Text, edition: Text, total: Int, segments: List<Segment> }
Sent is Json

data Page { county: Text, edition: Text, total: Int, entries: List<Entry> }

pub fn County.download(self) -> Listing fails error.Error {
  // Every page came, all from one edition, and they add up to the total that each of them gave.
  claim if succeeds { fetch_page never failed }
  claim if succeeds {
    every fetch_page(_, _) returned page {
      page.county == @name and page.edition == result.edition and page.total == result.entries.size
    }
  }

  claim if succeeds { result.county == @name and result.entries.size > 0 }

  // It has just the segments that came, and none is counted twice toward the total.
  claim if succeeds {
    every fetch_page(_, _) returned page {
      every entry in page.entries { result.entries.has(entry) }
    }
  }

  claim if succeeds {
    every entry in result.entries {
      any fetch_page(_, _) returned page { page.entries.has(entry) }
    }
  }

  claim if succeeds { result.entries.all_distinct(entry => entry.segment.id) }

  // No position in the listing is asked for again once it has come.
  claim before fetch_page(_, offset) {
    every fetch_page(_, start) returned page { start + page.entries.size <= offset }
  }

  // No page is asked for once an id has come at two positions, whatever the total says.
  claim before fetch_page(_, _) {
    every fetch_page(_, start) returned page {
      every fetch_page(_, other_start) returned other_page {
        every i, one in page.entries {
          every j, other in other_page.entries {
            if one.segment.id == other.segment.id { start + i == other_start + j }
          }
        }
      }
    }
  }

  // A budget would stop the retries partway through a long listing. One call at a time, with a wait
  // before each retry, can't keep a server down.
  retry = web.Retry { first_delay: 1s, budget: false }
  api = web.Client { site: @site, timeout: 60s, retry }
  var received = Received {}
  first = fetch_page(api, 0)
  received.add(first)
  if first.county != @name {
    fail error.other("the server lists the county {first.county}")
  }

  // A county has streets, so an empty listing is an export that failed.
  if first.total <= 0 { fail error.other("the listing is empty") }

  while received.entries.size < first.total {
    invariant every fetch_page(_, start) returned page {
      every i, entry in page.entries { received.entries.get(start + i) == entry }
    }

    page = fetch_page(api, received.entries.size)
    received.add(page)
    if page.county != first.county or page.edition != first.edition or page.total != first.total {
      fail error.other("the listing changed during the download")
    }

    if page.entries.is_empty() {
      fail error.other(
        "the listing stopped after {received.entries.size} of {first.total} segments"
      )
    }
  }

  if received.entries.size > first.total {
    fail error.other(
      "the server sent {received.entries.size} segments, but its total is {first.total}"
    )
  }

  Listing { county: @name, edition: first.edition, entries: received.entries }
}

// This asks as `get_json` would, but keeps the body, to look at the names of unknown fields.
fn fetch_page(api: web.Client, offset: Int) -> Page fails error.Error {
  response = api.request("/segments?offset={offset}&limit={page_size}", web.Request {
    headers: [("accept", "application/json")],
    decompress: true,
    allow_close_delimited: true,
  })

  Sent { county, edition, total, segments: sent } = take response.parse_json<Sent>()
  misspellings = misspellings_in(response.body) catch e { fail error.other("{e}") }
  var entries = List<Entry>()
  for segment in take sent {
    misspelled = misspellings.get(segment.id) else []
    entries.push(Entry { segment, misspelled })
  }

  Page { county, edition, total, entries }
}

// Returns the misspelled fields of the page's segments that have any, by the segment's id.
fn misspellings_in(body: [u8]) -> Map<Text, List<Text>> fails json.Error {
  // An unknown field may be repeated, and may be of any depth.
  written = json.parse_with(body, json.Options { allow_duplicates: true, keep_deeper_raw: true })
  var found = Map<Text, List<Text>>()
  for segment in written.at("segments").items() {
    fields = segments.misspelled_fields(segment)
    if not fields.is_empty() { found[segment.at("id").text()] = fields }
  }

  found
}

// The segments that have come so far, and their ids.
type Received { entries: List<Entry> = [], ids: Set<Text> = Set() }
  claim @entries.all_distinct(entry => entry.segment.id)
  claim every id: Text {
    @ids.has(id) == any entry in @entries { entry.segment.id == id }
  }

// If pages shift or repeat, the count can come out right with some segments missing, or the
// download can go on until memory runs out. So each page is checked as it comes.
fn Received.add(edit self, page: Page) fails error.Error {
  claim if succeeds { @entries == old @entries + page.entries }
  claim fails == not (old @entries + page.entries).all_distinct(entry => entry.segment.id)

  for entry in page.entries {
    if not @ids.add(entry.segment.id) { fail error.other("segment {entry.segment.id} came twice") }
    @entries.push(entry)
  }
}
