// Downloads a county's listing, a page at a time, and makes sure that it's all there.
import error
import json { Json }
import web
import ./segments { Segment }

const page_size = 1000

pub data County { name: Text, site: web.Site }

// All of one edition of a county's segments. Only `download` can make one.
pub type Listing {
  pub readonly county: Text,
  pub readonly edition: Text,
  pub readonly segments: List<Segment>,
}

data Page { county: Text, edition: Text, total: Int, segments: List<Segment> }
Page is Json

pub fn County.download(self) -> Listing fails error.Error {
  // Every page came, all from one edition, and they add up to the total that each of them gave.
  claim if succeeds { fetch_page never failed }
  claim if succeeds {
    every fetch_page(_, _) returned page {
      page.county == @name and page.edition == result.edition and page.total == result.segments.size
    }
  }

  claim if succeeds { result.county == @name and result.segments.size > 0 }

  // It has just the segments that came, and none is counted twice toward the total.
  claim if succeeds {
    every fetch_page(_, _) returned page {
      every segment in page.segments { result.segments.has(segment) }
    }
  }

  claim if succeeds {
    every segment in result.segments {
      any fetch_page(_, _) returned page { page.segments.has(segment) }
    }
  }

  claim if succeeds { result.segments.all_distinct(segment => segment.id) }

  // No position in the listing is asked for again once it has come.
  claim before fetch_page(_, offset) {
    every fetch_page(_, start) returned page { start + page.segments.size <= offset }
  }

  // No page is asked for once an id has come at two positions, whatever the total says.
  claim before fetch_page(_, _) {
    every fetch_page(_, start) returned page {
      every fetch_page(_, other_start) returned other_page {
        every i, one in page.segments {
          every j, other in other_page.segments {
            if one.id == other.id { start + i == other_start + j }
          }
        }
      }
    }
  }

  // A budget would stop the retries partway through a long listing. One call at a time, with a wait
  // before each retry, can't keep a server down.
  retry = web.Retry { first_delay: 1s, budget: false }
  api = web.Client { site: @site, timeout: 60s, retry }
  var received = Received {}
  first = fetch_page(api, 0)
  received.add(first)
  if first.county != @name {
    fail error.other("the server lists the county {first.county}")
  }

  // A county has streets, so an empty listing is an export that failed.
  if first.total <= 0 { fail error.other("the listing is empty") }

  while received.segments.size < first.total {
    invariant every fetch_page(_, start) returned page {
      every i, segment in page.segments { received.segments.get(start + i) == segment }
    }

    page = fetch_page(api, received.segments.size)
    received.add(page)
    if page.county != first.county or page.edition != first.edition or page.total != first.total {
      fail error.other("the listing changed during the download")
    }

    if page.segments.is_empty() {
      fail error.other(
        "the listing stopped after {received.segments.size} of {first.total} segments"
      )
    }
  }

  if received.segments.size > first.total {
    fail error.other(
      "the server sent {received.segments.size} segments, but its total is {first.total}"
    )
  }

  Listing { county: @name, edition: first.edition, segments: received.segments }
}

// This asks as `get_json` would, but keeps the body, to look at the names of unknown fields.
fn fetch_page(api: web.Client, offset: Int) -> Page fails error.Error {
  response = api.request("/segments?offset={offset}&limit={page_size}", web.Request {
    headers: [("accept", "application/json")],
    decompress: true,
    allow_close_delimited: true,
  })

  var page = response.parse_json<Page>()
  page.note_misspellings(response.body) catch e { fail error.other("{e}") }
  page
}

fn Page.note_misspellings(edit self, body: [u8]) fails json.Error {
  // An unknown field may be repeated, and may be of any depth.
  written = json.parse_with(body, json.Options { allow_duplicates: true, keep_deeper_raw: true })
  for at, segment in written.at("segments").items().list() {
    @segments[at].misspelled = segments.misspelled_fields(segment)
  }
}

// The segments that have come so far, and their ids.
type Received { segments: List<Segment> = [], ids: Set<Text> = Set() }
  claim @segments.all_distinct(segment => segment.id)
  claim every id: Text {
    @ids.has(id) == any segment in @segments { segment.id == id }
  }

// If pages shift or repeat, the count can come out right with some segments missing, or the
// download can go on until memory runs out. So each page is checked as it comes.
fn Received.add(edit self, page: Page) fails error.Error {
  claim if succeeds { @segments == old @segments + page.segments }
  claim fails == not (old @segments + page.segments).all_distinct(segment => segment.id)

  for segment in page.segments {
    if not @ids.add(segment.id) { fail error.other("segment {segment.id} came twice") }
    @segments.push(segment)
  }
}
