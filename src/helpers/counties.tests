// Two fake counties, and the segments that tests have them list. At first they list example/'s.
import json
import server/scenarios { FakeResponse, PeerRequest, Peers }

const alder_listing: Str = embed "../../example/alder.json"
const birch_listing: Str = embed "../../example/birch.json"

data Served { county: Text, edition: Text, total: Int, segments: List<json.RawJson> }
Served is json.Json

pub shared type Counties {
  alder: Text = alder_listing,
  birch: Text = birch_listing,
  last_pages: Map<Text, FakeResponse> = Map(),  // what a county sends in place of its last page
  delay_ms: Int = 0,
  birch_ignores_offset: Bool = false,
  pub birch_calls: Int = 0,
}

pub fn Counties.new() -> Counties { Counties {} }

// A page has two segments, whatever limit is asked for.
pub Counties is Peers {
  fn respond(edit self, request: PeerRequest) -> FakeResponse {
    expect request.route == ["GET", "segments"]
    var offset = request.query["offset"].to_int() else panic("the offset is a number")
    if request.peer == "birch" and @birch_ignores_offset {
      @birch_calls += 1
      if @birch_calls > 20 { return FakeResponse { status: 404 } }  // So that a test can't hang.
      offset = 0
    }

    if offset == 2 and @last_pages.get(request.peer) is some(broken) { return broken }

    listing = if request.peer == "alder" { @alder[..] } else { @birch[..] }
    var page = json.try_decode<Served>(listing) else panic("the fake's listing is valid")
    page.segments = copy page.segments[offset..].first_items(2)
    FakeResponse { body: json.encode(page), delay_ms: @delay_ms }
  }
}

pub fn Counties.list_segments(edit self, alder: [Text], birch: [Text]) {
  @alder = listing_text("alder", alder)
  @birch = listing_text("birch", birch)
}

fn listing_text(name: Str, listed: [Text]) -> Text {
  """
    \{"county": "{name}", "edition": "1", "total": {listed.size}, "segments": [{listed.join(",")}]}
    """
}

pub fn Counties.edit_birch(edit self, from: Str, to: Str) { @birch = @birch.replace(from, to) }

pub fn Counties.break_last_page(edit self, name: Str, page: FakeResponse) {
  @last_pages[name] = page
}

pub fn Counties.ignore_birch_offset(edit self) { @birch_ignores_offset = true }

pub fn Counties.set_delay(edit self, delay_ms: Int) { @delay_ms = delay_ms }

// ## Segments

pub fn segment(
  id: Str,
  street: Str,
  from: Int,
  to: Int,
  station: Str,
  town: Str = "Millton",
) -> Text {
  """
    \{"id": "{id}", "street": "{street}",
     "left": \{"town": "{town}", "from": {from}, "to": {to}, "station": "{station}"}}
    """
}

// Makes the segment's station another county's.
pub fn for_county(name: Str, listed: Str) -> Text {
  listed.replace(`"station"`, "\"station_county\": \"{name}\", \"station\"")
}

pub fn on_main(id: Str, from: Int, to: Int, station: Str = "1") -> Text {
  segment(id, "Main St", from, to, station)
}

pub fn on_line_road(id: Str, from: Int, to: Int) -> Text {
  segment(id, "County Line Rd", from, to, "1")
}

pub fn on_county_road(id: Str, from: Int, to: Int, station: Str = "3") -> Text {
  segment(id, "CR 12", from, to, station, "Fairview")
}
