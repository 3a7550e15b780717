// Downloads a county's listing, a page at a time, and makes sure that it's all there.
import error
import json { Json }
import web
import ./segments { Segment }

const page_size = 1000

pub data County { name: Text, site: web.Site }

// All of one edition of a county's segments. Only `download` can make one.
pub type Listing {
  pub readonly county: Text,
  pub readonly edition: Text,
  pub readonly segments: List<Segment>,
}

data Page { county: Text, edition: Text, total: Int, segments: List<Segment> }
Page is Json

pub fn County.download(self) -> Listing fails error.Error {
  // Every page came, all from one edition, and they add up to the total that each of them gave.
  claim if succeeds { fetch_page never failed }
  claim if succeeds {
    every fetch_page(_, _) returned page {
      page.county == @name and page.edition == result.edition and page.total == result.segments.size
    }
  }

  claim if succeeds { result.county == @name and result.segments.size > 0 }

  // It has just the segments that came, and none is counted twice toward the total.
  claim if succeeds {
    every fetch_page(_, _) returned page {
      every segment in page.segments { result.segments.has(segment) }
    }
  }

  claim if succeeds {
    every segment in result.segments {
      any fetch_page(_, _) returned page { page.segments.has(segment) }
    }
  }

  claim if succeeds { result.segments.all_distinct(segment => segment.id) }

  // No page is asked for once an id has come at two positions, whatever the total says.
  claim before fetch_page(_, _) {
    every fetch_page(_, start) returned page {
      every fetch_page(_, other_start) returned other_page {
        every i, one in page.segments {
          every j, other in other_page.segments {
            if one.id == other.id { start + i == other_start + j }
          }
        }
      }
    }
  }

  // A budget would stop the retries partway through a long listing. One call at a time, with a wait
  // before each retry, can't keep a server down.
  retry = web.Retry { first_delay: 1s, budget: false }
  api = web.Client { site: @site, timeout: 60s, retry }
  first = fetch_page(api, 0)
  if first.county != @name {
    fail error.other("the server lists the county {first.county}")
  }

  // A county has streets, so an empty listing is an export that failed.
  if first.total <= 0 { fail error.other("the listing is empty") }

  var received = copy first.segments
  while received.size < first.total {
    page = fetch_page(api, received.size)
    if page.county != first.county or page.edition != first.edition or page.total != first.total {
      fail error.other("the listing changed during the download")
    }

    if page.segments.is_empty() {
      fail error.other("the listing stopped after {received.size} of {first.total} segments")
    }

    received.extend(page.segments)
  }

  if received.size > first.total {
    fail error.other("the server sent {received.size} segments, but its total is {first.total}")
  }

  // If pages shift or repeat, the count can come out right with some segments missing.
  if repeated_id(received) is some(id) { fail error.other("segment {id} came twice") }

  Listing { county: @name, edition: first.edition, segments: received }
}

fn fetch_page(api: web.Client, offset: Int) -> Page fails error.Error {
  api.get_json<Page>("/segments?offset={offset}&limit={page_size}")
}

fn repeated_id(received: [Segment]) -> Text? {
  claim (result is none) == received.all_distinct(segment => segment.id)

  var seen = Set<Text>()
  for segment in received {
    if not seen.add(segment.id) { return segment.id }
  }

  none
}
