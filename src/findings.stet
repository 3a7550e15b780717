// What a refresh reports about a range of addresses.
import ./coverage { Station }
import ./numbers { Span }
import ./sweep { Ranged }
import ./verdict { Agreement, Claim }

// `is_served` says whether the range has a station.
pub table Kind      | is_served: Bool {
  conflict          | false  // Several stations claim it.
  unassigned        | false  // It's listed, but with no station.
  gap               | false  // It isn't listed, though lower and higher numbers are.
  against_agreement | true   // Only one station claims it, and an agreement names another.
  settled           | true   // Several stations claim it, and an agreement picked one.
  unknown_station   | false  // Only one station claims it, and that isn't on the roster.
  filled            | true   // It isn't listed, and gets the station of the numbers around it.
}

pub data Finding {
  kind: Kind,
  span: Span,
  claims: List<Ranged<Claim>> = [],          // those that cover the span
  agreements: List<Ranged<Agreement>> = [],  // likewise
  filled_by: Station? = none,
} where (kind is :filled) == (filled_by is not none)
