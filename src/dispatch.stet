// The dispatch table, and the CSV file that holds it.
import csv
import error
import ./coverage { Coverage, Station }
import ./names { Name }
import ./numbers { HouseNumber, Side, Span }

// One side of one street. With a lot, it makes an address.
pub data StreetSide { town: Name, street: Name, side: Side }

// Describes some of this side's addresses, as in "MILLTON, MAIN ST, odd 101-199".
pub fn StreetSide.describe(self, span: Span) -> Text {
  "{@town}, {@street}, {@side.name} {span.first_number(@side)}-{span.last_number(@side)}"
}

pub fn in_order(places: [StreetSide]) -> List<StreetSide> {
  claim is_permutation(result, places)

  places.sorted_by(place => (place.town[..], place.street[..], Int(place.side)))
}

pub data Table { sides: Map<StreetSide, Coverage> = Map() }

pub fn Table.coverage_of(self, place: StreetSide) -> Coverage {
  claim if @sides.has(place) { result == @sides[place] } else { result.rows.is_empty() }

  @sides.get(place) else Coverage.new()
}

data Row {
  town: Name,
  street: Name,
  side: Side,
  from: HouseNumber,
  to: HouseNumber,
  station: Station,
}

Row is csv.Csv { is_saved = true }

// The rows are sorted, so the same table is always the same text.
pub fn Table.to_csv(self) -> Text {
  var out = csv.Writer.for_programs(',', line_ending: :lf)
  out.write_header<Row>()
  for place in in_order(@sides.keys()) {
    StreetSide { town, street, side } = place
    for row in @sides[place].rows {
      (from, to) = (row.span.first_number(side), row.span.last_number(side))
      out.write_record(Row { town, street, side, from, to, station: row.value }) catch _ {
        panic("every field of a row can be written")
      }
    }
  }

  out.take_text()
}

// Reads a table, whose rows may be in any order. Fails if it gives any address twice.
pub fn from_csv(text: Str) -> Table fails error.Error {
  claim if succeeds {
    last csv.decode<Row>(text) returned rows and is_made_of(result, rows)
  }

  var rows = csv.decode<Row>(text, ',') catch e { fail error.other("{e}") }
  rows.sort_by(row => min(row.from, row.to))

  var parsed = Table {}
  for done, row in rows {
    invariant is_made_of(parsed, rows[..done])

    place = StreetSide { town: row.town, street: row.street, side: row.side }
    span = numbers.span_on(row.side, row.from, row.to) else fail error.other(
      "{row.from}-{row.to} of {row.street} in {row.town} isn't all {row.side}"
    )
    edit stations = parsed.sides.get_or_insert(place, Coverage.new())
    if span.start < stations.end() {
      fail error.other("{place.describe(span)} overlaps another row")
    }

    stations.add(span, row.station)
  }

  parsed
}

// Whether the table gives each address the stations that the rows give it, and no others.
spec fn is_made_of(lookup: Table, rows: [Row]) -> Bool {
  every place: StreetSide {
    every lot: Int {
      every station: Station {
        lookup.coverage_of(place).sends(station, lot)
          == any row in rows { row.sends(station, place, lot) }
      }
    }
  }
}

spec fn Row.sends(self, station: Station, place: StreetSide, lot: Int) -> Bool {
  number = lot * 2 + if place.side is :odd { 1 } else { 0 }
  @town == place.town
    and @street == place.street
    and @side == place.side
    and @station == station
    and min(@from, @to) <= number <= max(@from, @to)
}
