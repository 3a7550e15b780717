// Works out which names are one house, lot by lot, through any number of stretches.
import ./dispatch { StreetSide }
import ./lots { Lots }
import ./numbers
import ./renames { Renames }
import ./stretches { Stretch }
import ./sweep { Ranged }

// Another name for some of a side's lots.
pub type Alias = Ranged<StreetSide>

// `links` has the aliases that are one step from each side, all by their current names.
pub type Joins { links: Map<StreetSide, List<Alias>> }

pub fn Joins.new(declared: [Stretch], renames: Renames) -> Joins {
  var links = Map<StreetSide, List<Alias>>()
  for stretch in declared {
    for (side, span) in stretch.spans {
      // Linking each name with the first joins them all, without a link for every pair.
      first = (stretch.names.first() else continue).place(side, renames)
      for name in stretch.names[1..] {
        other = name.place(side, renames)
        links.get_or_insert(first, []).push(Ranged { span, value: other })
        links.get_or_insert(other, []).push(Ranged { span, value: first })
      }
    }
  }

  Joins { links }
}

// Whether any stretch is on this side of the street.
pub fn Joins.has(self, place: StreetSide) -> Bool { @links.has(place) }

// Returns the longest runs of lots that are joined to each name, so that nothing depends on how the
// stretches are ordered, repeated or divided. The place itself is among them, with all its lots.
pub fn Joins.aliases_of(self, start: StreetSide) -> List<Alias> {
  var reached = Map<StreetSide, Lots>()
  var found: List<Alias> = [Ranged { span: numbers.all_lots, value: start }]
  while not found.is_empty() {
    var grown = Set<StreetSide>()
    for alias in found {
      if reached.get_or_insert(alias.value, Lots.new()).add(alias.span) { grown.add(alias.value) }
    }

    found = grown.keys().flat_map(place => @one_step_from(place, reached[place]))
  }

  reached.keys().flat_map(place => reached[place].runs.map(span => Ranged { span, value: place }))
}

fn Joins.one_step_from(self, place: StreetSide, from: Lots) -> List<Alias> {
  var found = List<Alias>()
  for link in @links.get(place) else [] {
    for run in from.runs {
      if run.overlap(link.span) is some(span) { found.push(Ranged { span, value: link.value }) }
    }
  }

  found
}
