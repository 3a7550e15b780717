// Why a chain of renames has just one end, wherever on it one starts.
part of renames

// A street's name after this many renames, or after all of them if it has had fewer.
spec fn renamed(next: Map<(Name, Name), Name>, town: Name, name: Name, times: Int) -> Name {
  if times <= 0 { return name }
  earlier = renamed(next, town, name, times - 1)
  next.get((town, earlier)) else earlier
}

spec fn ends_at(next: Map<(Name, Name), Name>, town: Name, name: Name, last: Name) -> Bool {
  not next.has((town, last)) and any times: Size { renamed(next, town, name, times) == last }
}

proof fn stays(next: Map<(Name, Name), Name>, town: Name, name: Name, times: Int, more: Int) {
  require 0 <= times <= more, not next.has((town, renamed(next, town, name, times)))
  claim renamed(next, town, name, more) == renamed(next, town, name, times)
}

proof fn shifts(next: Map<(Name, Name), Name>, town: Name, name: Name, times: Int) {
  require next.has((town, name)), times >= 0
  claim renamed(next, town, name, times + 1) == renamed(next, town, next[(town, name)], times)
}

proof fn only_ends_at_itself(next: Map<(Name, Name), Name>, town: Name, name: Name, last: Name) {
  require not next.has((town, name)), ends_at(next, town, name, last)
  claim last == name

  prove every times: Size { renamed(next, town, name, times) == name } by {
    stays(next, town, name, 0, times)
  }
}

proof fn ends_at_one_name(
  next: Map<(Name, Name), Name>,
  town: Name,
  name: Name,
  one: Name,
  other: Name,
) {
  require next.has((town, name))
  require ends_at(next, town, name, one), ends_at(next, town, next[(town, name)], other)
  claim one == other

  prove every a: Size {
    every b: Size {
      if renamed(next, town, name, a) == one
          and renamed(next, town, next[(town, name)], b) == other {
        one == other
      }
    }
  } by {
    shifts(next, town, name, b)
    stays(next, town, name, min(a, b + 1), max(a, b + 1))
  }
}
