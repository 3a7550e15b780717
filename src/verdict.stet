// Decides which station responds, given all that the counties and the agreements say about an
// address.
import ./coverage { Station }
import ./roster { Roster }
import ./sweep { Ranged }

// A county's word that some addresses exist, and which station responds if it names one.
pub data Claim { county: Text, segment: Text, station: Station? }

// A boundary agreement: `station` responds even though those in `instead_of` claim the addresses
// too.
pub data Agreement { id: Text, station: Station, instead_of: List<Station> }

pub type Verdict = unclaimed | undisputed(Station) | unknown_station | settled(Agreement) | disputed

pub fn Verdict.station(self) -> Station? {
  match self {
    :undisputed(station) => station
    :settled(agreement) => agreement.station
    :unclaimed | :unknown_station | :disputed => none
  }
}

// The claims and the agreements all have to cover the address in question. A station that isn't
// on the roster never responds, but its claim still counts against the others.
pub fn decide(claims: [Ranged<Claim>], agreements: [Ranged<Agreement>], roster: Roster) -> Verdict {
  named =
    claims.first_where(item => item.value.station is not none)?.value.station else return :unclaimed
  if claims.all(item => item.value.station is none or item.value.station == named) {
    return if roster.has(named) { :undisputed(named) } else { :unknown_station }
  }

  agreement =
    agreements.first_where(item => settles(item.value, claims))?.value else return :disputed

  // Agreements that contradict each other settle nothing, whichever was declared first.
  if agreements.any(other => other.value.station != agreement.station) { return :disputed }
  if roster.has(agreement.station) { :settled(agreement) } else { :disputed }
}

// An agreement only chooses among the stations that it names. One that predates a new station's
// claim, or whose station no longer claims the address, has to be looked at again.
fn settles(agreement: Agreement, claims: [Ranged<Claim>]) -> Bool {
  claims.any(item => item.value.station == agreement.station)
    and claims.all(item => match item.value.station {
      some(station) => station == agreement.station or agreement.instead_of.has(station)
      none => true
    })
}
