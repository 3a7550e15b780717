// Former street names, which one county may go on using after the other has changed over.
import error
import ./dispatch { StreetSide }
import ./names { Name }

pub data Rename { town: Name, former: Name, current: Name }

// Maps a town and a former name to the street's name today.
pub type Renames { pub readonly latest: Map<(Name, Name), Name> }

// The renames can be in any order, and a street can have been renamed several times. Fails unless
// each former name leads to just one name.
pub fn Renames.new(declared: [Rename]) -> Renames fails error.Error {
  var next = Map<(Name, Name), Name>()
  for rename in declared {
    Rename { town, former, current } = rename
    if former == current { continue }  // They were two spellings of one name.
    if next.get_or_insert((town, former), current) != current {
      fail error.other("{former} in {town} has two current names")
    }
  }

  var latest = Map<(Name, Name), Name>()
  for (town, former), current in next {
    var name = current, passed = Set<Name>()
    while next.get((town, name)) is some(later) {
      if not passed.add(name) {
        fail error.other("the names of {former} in {town} go in a circle")
      }

      name = later
    }

    latest[(town, former)] = name
  }

  Renames { latest }
}

// Returns the same side of the same street, under its name today.
pub fn Renames.current(self, place: StreetSide) -> StreetSide {
  claim result.town == place.town and result.side == place.side

  StreetSide { ..place, street: @latest.get((place.town, place.street)) else place.street }
}
