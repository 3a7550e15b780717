// Claims and agreements for the tests of one side of a street.
import ./coverage { Station }
import ./numbers { Lot, Span }
import ./sweep { Ranged }
import ./verdict { Agreement, Claim }

pub fn listed(start: Lot, end: Lot, station: Station?) -> Ranged<Claim> {
  Ranged { span: Span { start, end }, value: Claim { county: "alder", segment: "1", station } }
}

pub fn agreed(start: Lot, end: Lot, station: Station, instead_of: Station) -> Ranged<Agreement> {
  Ranged {
    span: Span { start, end },
    value: Agreement { id: "BA-1", station, instead_of: [instead_of] },
  }
}
