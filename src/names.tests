test "spellings of one name agree" {
  expect standard(each("North Main Street", "N. Main St.", " n  main\tst", "N.Main Str"))
    == "N MAIN ST"
  expect standard(each("Saint John's Avenue", "St.Johns Av", "ST JOHN’S AVE")) == "ST JOHNS AVE"
  expect standard(each("First Street Northwest", "1st St., N.W.")) == "1ST ST NW"
}

test "towns are spelled in the same way as streets" {
  expect standard(each("Mount Vernon", "Mt. Vernon")) == "MT VERNON"
  expect standard(each("Wilkes-Barre", "Wilkes–Barre", "Wilkes\u{a0}Barre")) == "WILKES BARRE"
  expect standard(each("Cañon", "CAN\u{303}ON", "Ca\u{200b}ñon")) == "CAÑON"
}

test "different streets stay different" {
  names = [
    "Main St", "Main Ave", "N Main St", "S Main St", "Main St N", "E St", "East St", "N St NW",
    "North St NW", "Avenue N", "Avenue North", "W E St", "W East St", "Route 1.1", "Route 11",
  ]
  expect Set.of(names.filter_map(name => standard(name))).size == names.size
}

test "a direction is abbreviated beside any name" {
  expect standard("North Broadway") == "N BROADWAY"
  expect standard("Broadway North") == "BROADWAY N"
  expect standard("North Court Street") == "N CT ST"
  expect standard("East North Street") == "E NORTH ST"
}

test "a name with no words is refused" { expect standard(each("", " ", "...", "-, '")) is none }

type Word = north | n | street | st | saint | main | first

test "a standard name is its own standard spelling" (words: List<Word>) {
  name = standard(words.map(word => copy word.name).join(" ")) else return
  expect standard(name) == name
}

test "any text gives a name that's safe to print" (written: Text) {
  name = standard(written) else return
  expect name.char_list().all(c => not c.is_unsafe_to_print())
}
