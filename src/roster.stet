// The stations that really exist, as far as the config says.
import ./coverage { Station }

// Without a list in the config, any text counts as a station.
pub type Roster = any_station | only(Set<Station>)

pub fn Roster.has(self, station: Station) -> Bool {
  match self {
    :any_station => true
    :only(listed) => listed.has(station)
  }
}
