// What the vendor declares: the two counties, the stations, the former street names, the stretches,
// the boundary agreements, the towns that touch and the longest gap to fill.
import error
import json { Json }
import settings
import system
import web
import ./county { County }
import ./coverage { Station }
import ./dispatch { StreetSide }
import ./lookalikes { Border }
import ./names { Name }
import ./numbers { GapSize, HouseNumber, Parity, Side }
import ./renames { Rename, Renames }
import ./roster { Roster }
import ./stretches { Stretch, StretchName }
import ./sweep { Ranged }
import ./verdict { Agreement }

pub data Config {
  counties: (County, County),
  roster: Roster,
  renames: Renames,
  stretches: List<Stretch>,
  agreements: List<(StreetSide, Ranged<Agreement>)>,
  borders: Set<Border>,
  fill_gaps: GapSize,
}

// The config file, as it's written.
pub data Declared {
  counties: List<DeclaredCounty>,
  stations: DeclaredStations?,
  former_names: List<DeclaredRename> = [],
  stretches: List<DeclaredStretch> = [],
  agreements: List<DeclaredAgreement> = [],
  border_towns: List<List<Text>> = [],
  fill_gaps: GapSize = 0,
}

// A null list of stations is a mistake, and mustn't quietly let every station through.
pub Declared is Json { null_is_none = false }

pub data DeclaredCounty { name: CountyName, url: system.Setting }
pub data DeclaredRename { town: Text, former: Text, current: Text }

pub data DeclaredStretch {
  id: Text,
  side: Parity,
  from: HouseNumber,
  to: HouseNumber,
  names: List<DeclaredName>,
}

pub data DeclaredName { town: Text, street: Text, callers_only: Bool = false }

pub data DeclaredAgreement {
  id: Text,
  town: Text,
  street: Text,
  side: Side,
  from: HouseNumber,
  to: HouseNumber,
  station: FullStation,
  instead_of: Rivals,
}

pub type CountyName = Text
  where not it.is_blank() and not it.has('/'), "can't be blank or have a slash"

pub type FullStation = Station where it.has('/'), "must be COUNTY/STATION"
pub type Rivals = List<FullStation> where not it.is_empty(), "must name a station"

pub type DeclaredStation = Station where has_both_parts(it), "must be COUNTY/STATION"
pub type DeclaredStations = List<DeclaredStation> where not it.is_empty(), "must name a station"

// A station's own code may have a slash in it, as in "alder/N/A".
fn has_both_parts(station: Str) -> Bool {
  (county_name, some(code)) = station.cut('/') else return false
  not county_name.is_blank() and not code.is_blank()
}

pub fn Declared.checked(self) -> Config fails error.Error {
  claim if succeeds { result.counties.0.name != result.counties.1.name }

  // The agreements are the declared ones, and no others.
  claim if succeeds {
    result.agreements.size == @agreements.size
      and every i, (place, item) in result.agreements { @agreements[i].declares(place, item) }
  }

  // So are the former names.
  claim if succeeds {
    last Renames.new(given) returned made
      and identical(made, result.renames)
      and given.size == @former_names.size
      and every i, rename in given { @former_names[i].declares(rename) }
  }

  // And so are the stretches.
  claim if succeeds {
    result.stretches.size == @stretches.size
      and every i, stretch in result.stretches { @stretches[i].declares(stretch) }
  }

  // The borders are between the declared pairs of towns, whichever comes first in each.
  claim if succeeds {
    every border: Border {
      result.borders.has(border) == any towns in @border_towns { are_towns_of(border, towns) }
    }
  }

  claim if succeeds { result.fill_gaps == @fill_gaps }

  // If stations are listed, they're the only ones, and no agreement picks another.
  claim if succeeds {
    every station: Station {
      result.roster.has(station)
        == if @stations is some(listed) { listed.any(one => one == station) } else { true }
    }
  }

  claim if succeeds {
    every (_, item) in result.agreements { result.roster.has(item.value.station) }
  }

  [first, second] = @counties[..] else fail error.other("there have to be exactly two counties")
  if first.name == second.name { fail error.other("both counties are called {first.name}") }

  roster: Roster = match @stations {
    some(listed) => :only(Set<Station>.of(listed))
    none => :any_station
  }

  Config {
    counties: (first.checked(), second.checked()),
    roster,
    renames: Renames(@former_names.map(declared => declared.checked())),
    stretches: @stretches.map(declared => declared.checked()),
    agreements: @agreements.map(declared => declared.checked(roster)),
    borders: borders_between(@border_towns),
    fill_gaps: @fill_gaps,
  }
}

fn DeclaredCounty.checked(self) -> County fails error.Error {
  url = settings.parse_url(@url)
    else fail error.other("the url of {@name} isn't an http or https URL")
  County { name: @name, site: web.site(url) }
}

fn DeclaredRename.checked(self) -> Rename fails error.Error {
  claim if succeeds { @declares(result) }

  Rename { town: name_of(@town), former: name_of(@former), current: name_of(@current) }
}

fn DeclaredStretch.checked(self) -> Stretch fails error.Error {
  claim if succeeds { @declares(result) }

  spelled = @names.map(name => {
    name.checked() else fail error.other("stretch {@id} has a blank name")
  })

  if Set.of(spelled.map(name => (name.town, name.street))).size < 2 {
    fail error.other("stretch {@id} needs two names that differ in standard spelling")
  }

  spans = @side.spans(@from, @to)
    else fail error.other("stretch {@id} has to start and end on {@side} numbers")
  Stretch { id: @id, spans, names: spelled }
}

fn DeclaredName.checked(self) -> StretchName? {
  StretchName {
    town: try names.standard(@town),
    street: try names.standard(@street),
    callers_only: @callers_only,
  }
}

fn DeclaredAgreement.checked(self, roster: Roster) -> (StreetSide, Ranged<Agreement>)
    fails error.Error {
  if not roster.has(@station) {
    fail error.other("agreement {@id} names {@station}, which isn't in stations")
  }

  span = numbers.span_on(@side, @from, @to)
    else fail error.other("agreement {@id} has to start and end on {@side} numbers")
  place = StreetSide { town: name_of(@town), street: name_of(@street), side: @side }
  instead_of: List<Station> = @instead_of
  (place, Ranged { span, value: Agreement { id: @id, station: @station, instead_of } })
}

fn borders_between(pairs: [List<Text>]) -> Set<Border> fails error.Error {
  claim if succeeds {
    every border: Border {
      result.has(border) == any towns in pairs { are_towns_of(border, towns) }
    }
  }

  var borders = Set<Border>()
  for done, towns in pairs {
    invariant every border: Border {
      borders.has(border) == any earlier in pairs[..done] { are_towns_of(border, earlier) }
    }

    borders.add(border_between(towns))
  }

  borders
}

fn border_between(towns: [Text]) -> Border fails error.Error {
  claim if succeeds {
    every border: Border { (result == border) == are_towns_of(border, towns) }
  }

  if towns.map(town => names.standard(town))[..] is [some(one), some(other)] and one != other {
    return if one < other {
      Border { first: one, second: other }
    } else {
      Border { first: other, second: one }
    }
  }

  fail error.other("border_towns has {towns.join(", ")}, which isn't two different towns")
}

fn name_of(written: Str) -> Name fails error.Error {
  names.standard(written) else fail error.other("a town or a street has a blank name")
}

spec fn DeclaredRename.declares(self, rename: Rename) -> Bool {
  names.standard(@town) == rename.town
    and names.standard(@former) == rename.former
    and names.standard(@current) == rename.current
}

spec fn DeclaredStretch.declares(self, stretch: Stretch) -> Bool {
  stretch.id == @id
    and stretch.names.size == @names.size
    and (every i, name in stretch.names {
      names.standard(@names[i].town) == name.town
        and names.standard(@names[i].street) == name.street
        and @names[i].callers_only == name.callers_only
    })
    and every number: HouseNumber {
      stretch.covers(numbers.side_of(number), number / 2)
        == ((@side is :both or (@side is :even) == (number % 2 == 0))
          and (@from <= number <= @to or @to <= number <= @from))
    }
}

spec fn DeclaredAgreement.declares(self, place: StreetSide, item: Ranged<Agreement>) -> Bool {
  names.standard(@town) == place.town
    and names.standard(@street) == place.street
    and place.side == @side
    and item.value.id == @id
    and item.value.station == @station
    and item.value.instead_of == @instead_of
    and every number: HouseNumber {
      if numbers.side_of(number) == @side {
        item.span.has(number / 2) == (@from <= number <= @to or @to <= number <= @from)
      }
    }
}

spec fn are_towns_of(border: Border, towns: [Text]) -> Bool {
  (any town in towns { names.standard(town) == border.first })
    and any town in towns { names.standard(town) == border.second }
}
