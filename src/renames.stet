// Former street names, which one county may go on using after the other has changed over.
part proofs/renames

import error
import ./dispatch { StreetSide }
import ./names { Name }

pub data Rename { town: Name, former: Name, current: Name }

// Maps a town and a former name to the street's name today.
pub type Renames { pub readonly latest: Map<(Name, Name), Name> }
  // No street's name today is a former name in its town.
  claim every (town, _), current in @latest { not @latest.has((town, current)) }

pub spec fn Renames.name_today(self, town: Name, street: Name) -> Name {
  @latest.get((town, street)) else street
}

// The renames can be in any order, and a street can have been renamed several times. Fails unless
// each former name leads to just one name.
pub fn Renames.new(renames: [Rename]) -> Renames fails error.Error {
  // The two names in each rename are one street.
  claim if succeeds {
    every rename in renames {
      result.name_today(rename.town, rename.former)
        == result.name_today(rename.town, rename.current)
    }
  }

  // Any other street keeps its name.
  claim if succeeds {
    every (town, former), _ in result.latest {
      any rename in renames {
        rename.town == town and rename.former == former and rename.current != former
      }
    }
  }

  // Each rename counts, unless it's between two spellings of one name.
  claim if succeeds {
    every rename in renames {
      rename.former == rename.current or result.latest.has((rename.town, rename.former))
    }
  }

  var next = Map<(Name, Name), Name>()
  for at, rename in renames {
    invariant every earlier in renames[..at] {
      earlier.former == earlier.current
        or next.get((earlier.town, earlier.former)) == earlier.current
    }

    invariant every (town, former), _ in next {
      any earlier in renames {
        earlier.town == town and earlier.former == former and earlier.current != former
      }
    }

    Rename { town, former, current } = rename
    if former == current { continue }  // They were two spellings of one name.
    if next.get_or_insert((town, former), current) != current {
      fail error.other("{former} in {town} has two current names")
    }
  }

  var latest = Map<(Name, Name), Name>()
  for (town, former), current in next {
    invariant every key, _ in next { _rest.has(key) or latest.has(key) }
    invariant every (in_town, first), last in latest {
      next.has((in_town, first)) and ends_at(next, in_town, next[(in_town, first)], last)
    }

    var name = current, passed = Set<Name>()
    while next.get((town, name)) is some(later) {
      invariant name == renamed(next, town, current, passed.size)

      if not passed.add(name) {
        fail error.other("the names of {former} in {town} go in a circle")
      }

      name = later
    }

    latest[(town, former)] = name
  }

  prove every (town, former), current in next {
    latest[(town, former)] == (latest.get((town, current)) else current)
  } by {
    if latest.get((town, current)) is some(last) {
      ends_at_one_name(next, town, current, latest[(town, former)], last)
    } else {
      only_ends_at_itself(next, town, current, latest[(town, former)])
    }
  }

  Renames { latest }
}

pub fn Renames.current_name(self, town: Name, street: Name) -> Name {
  claim result == @name_today(town, street)

  @latest.get((town, street)) else street
}

// Returns the same side of the same street, under its name today.
pub fn Renames.current(self, place: StreetSide) -> StreetSide {
  claim result.town == place.town and result.side == place.side
  claim result.street == @name_today(place.town, place.street)

  StreetSide { ..place, street: @current_name(place.town, place.street) }
}
