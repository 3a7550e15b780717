// Works out which names are one house, lot by lot, through any number of stretches.
part proofs/joins

import ./dispatch { StreetSide }
import ./lots { Lots }
import ./numbers { Span }
import ./renames { Renames }
import ./stretches { Stretch, are_joined }
import ./sweep { Ranged }

// Another name for some of a side's lots.
pub type Alias = Ranged<StreetSide>

pub spec fn has_alias(aliases: [Alias], place: StreetSide, lot: Int) -> Bool {
  any alias in aliases { alias.value == place and alias.span.has(lot) }
}

// The aliases that are one step from each side, all by their current names.
type Links = Map<StreetSide, List<Alias>>

pub type Joins {
  pub readonly stretches: List<Stretch>,
  pub readonly renames: read Renames,
  links: Links,
}
  claim are_links_of(@links, @stretches, @renames)

pub fn Joins.new(stretches: [Stretch], renames: Renames) -> Joins {
  claim result.stretches == stretches and identical(result.renames, renames)

  var links: Links = Map()
  for done, stretch in stretches {
    invariant are_links_of(links, stretches[..done], renames)

    add_links(edit links, stretch, renames)
  }

  Joins { stretches: copy stretches, renames, links }
}

// Linking each name with the first joins them all, without a link for every pair.
fn add_links(edit links: Links, stretch: Stretch, renames: Renames) {
  claim every a: StreetSide {
    every b: StreetSide {
      every lot: Int {
        is_link(links, a, b, lot)
          == (is_link(old links, a, b, lot) or ties(stretch, a, b, lot, renames))
      }
    }
  }

  for named in 1..stretch.names.size {
    invariant every a: StreetSide {
      every b: StreetSide {
        every lot: Int {
          is_link(links, a, b, lot)
            == (is_link(old links, a, b, lot)
              or (stretch.covers(a.side, lot) and any i in 1..named {
                are_ends(stretch.names[0], stretch.names[i], a, b, renames)
              }))
        }
      }
    }

    spec before = links
    (first, other) = (stretch.names[0], stretch.names[named])
    for done, (side, span) in stretch.spans {
      invariant every a: StreetSide {
        every b: StreetSide {
          every lot: Int {
            is_link(links, a, b, lot)
              == (is_link(before, a, b, lot)
                or (are_ends(first, other, a, b, renames)
                  and any (on, some_lots) in stretch.spans[..done] {
                    on == a.side and some_lots.has(lot)
                  }))
          }
        }
      }

      link(edit links, first.place(side, renames), other.place(side, renames), span)
      link(edit links, other.place(side, renames), first.place(side, renames), span)
    }
  }
}

fn link(edit links: Links, from: StreetSide, to: StreetSide, span: Span) {
  claim every a: StreetSide {
    every b: StreetSide {
      every lot: Int {
        is_link(links, a, b, lot)
          == (is_link(old links, a, b, lot) or (a == from and b == to and span.has(lot)))
      }
    }
  }

  links.get_or_insert(from, []).push(Ranged { span, value: to })
}

// Whether any stretch is on this side of the street.
pub fn Joins.has(self, place: StreetSide) -> Bool {
  claim result or every other: StreetSide {
    every lot: Int {
      are_joined(place, other, lot, @stretches, @renames) == (other == place)
    }
  }

  prove every other: StreetSide {
    every lot: Int {
      @links.has(place) or are_joined(place, other, lot, @stretches, @renames) == (other == place)
    }
  } by {
    if not @links.has(place) { holds_all_joined(self, [place], place, other, lot) }
  }

  @links.has(place)
}

// Returns the longest runs of lots that are joined to each name, so that nothing depends on how the
// stretches are ordered, repeated or divided. The place itself is among them, with all its lots.
pub fn Joins.aliases_of(self, start: StreetSide) -> List<Alias> {
  claim @are_aliases_of(start, result)

  var reached = Map<StreetSide, Lots>()
  var found: List<Alias> = [Ranged { span: numbers.all_lots, value: start }]
  proof start_is_joined(self, start)
  while not found.is_empty() {
    invariant every place: StreetSide {
      every lot: Int {
        if is_reached(reached, place, lot) or has_alias(found, place, lot) {
          are_joined(start, place, lot, @stretches, @renames)
        }
      }
    }

    invariant every lot: Int {
      if numbers.all_lots.has(lot) {
        is_reached(reached, start, lot) or has_alias(found, start, lot)
      }
    }

    invariant every a: StreetSide {
      every b: StreetSide {
        every lot: Int {
          if is_reached(reached, a, lot) and is_link(@links, a, b, lot) {
            is_reached(reached, b, lot) or has_alias(found, b, lot)
          }
        }
      }
    }

    grown = add_all(edit reached, found)
    found = @one_step_from(grown, reached)
    proof links_keep_joined(self, start)
  }

  aliases = runs_of(reached)
  prove every place: StreetSide {
    every lot: Int {
      if numbers.all_lots.has(lot) and are_joined(start, place, lot, @stretches, @renames) {
        has_alias(aliases, place, lot)
      }
    }
  } by {
    group = aliases.filter(alias => alias.span.has(lot)).map(alias => alias.value)
    prove every at: StreetSide { group.has(at) == has_alias(aliases, at, lot) }
    holds_all_joined(self, group, start, place, lot)
  }

  aliases
}

pub spec fn Joins.are_aliases_of(self, start: StreetSide, aliases: [Alias]) -> Bool {
  every place: StreetSide {
    every lot: Int {
      if numbers.all_lots.has(lot) {
        has_alias(aliases, place, lot) == are_joined(start, place, lot, @stretches, @renames)
      }
    }
  }
}

// Returns the places that gained a lot.
fn add_all(edit reached: Map<StreetSide, Lots>, found: [Alias]) -> Set<StreetSide> {
  claim is_grown_by(reached, old reached, found, result)

  var grown = Set<StreetSide>()
  for done, alias in found {
    invariant is_grown_by(reached, old reached, found[..done], grown)

    if reached.get_or_insert(alias.value, Lots.new()).add(alias.span) { grown.add(alias.value) }
  }

  grown
}

fn Joins.one_step_from(
  self,
  places: Set<StreetSide>,
  reached: Map<StreetSide, Lots>,
) -> List<Alias> {
  claim every b: StreetSide {
    every lot: Int {
      has_alias(result, b, lot)
        == any a in places { is_reached(reached, a, lot) and is_link(@links, a, b, lot) }
    }
  }

  var found = List<Alias>()
  for place in places {
    invariant every b: StreetSide {
      every lot: Int {
        has_alias(found, b, lot) == any a in places {
          not _rest.has(a) and is_reached(reached, a, lot) and is_link(@links, a, b, lot)
        }
      }
    }

    found.append(within(@links.get(place) else [], reached[place]))
  }

  found
}

// Returns the parts of the aliases that are on these lots.
fn within(aliases: [Alias], from: Lots) -> List<Alias> {
  claim every place: StreetSide {
    every lot: Int {
      has_alias(result, place, lot) == (has_alias(aliases, place, lot) and from.has(lot))
    }
  }

  var found = List<Alias>()
  for alias in aliases {
    spec before = found
    for at, run in from.runs {
      invariant every place: StreetSide {
        every lot: Int {
          has_alias(found, place, lot)
            == (has_alias(before, place, lot)
              or (alias.value == place
                and alias.span.has(lot)
                and any earlier in from.runs[..at] { earlier.has(lot) }))
        }
      }

      if run.overlap(alias.span) is some(span) { found.push(Ranged { span, value: alias.value }) }
    }
  }

  found
}

fn runs_of(reached: Map<StreetSide, Lots>) -> List<Alias> {
  claim every place: StreetSide {
    every lot: Int {
      has_alias(result, place, lot) == is_reached(reached, place, lot)
    }
  }

  var aliases = List<Alias>()
  for at, found in reached {
    invariant every place: StreetSide {
      every lot: Int {
        has_alias(aliases, place, lot) == (not _rest.has(place) and is_reached(reached, place, lot))
      }
    }

    aliases.append(found.runs.map(span => Ranged { span, value: at }))
  }

  aliases
}
