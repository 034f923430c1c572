import ./atoms { Atom, Element }

// Builds atoms from a line such as "O H1 H2: O-H1 O-H2". A name is its element and then digits, and
// "C1-C2-C3" is a chain of bonds.
pub fn sketch(line: Str, residue_name: Str = "") -> List<Atom> {
  (listed, chains) = line.cut(':')
  names = listed.words().list()
  var made = names.map(name => Atom { name, element: element_of(name), residue_name })
  for chain in (chains else "").words() {
    ends = chain.split('-').map(name => names.find(name) else panic("no atom is named {name}"))
    for i in 1..ends.size { add_bond(edit made, ends[i - 1], ends[i]) }
  }

  made
}

pub fn element_of(name: Str) -> Element {
  Element.from_symbol(name.trim_chars(ascii_set("0123456789"))) else panic("no element in {name}")
}

pub fn add_bond(edit system: [Atom], first: Size, second: Size) {
  for (atom, other) in [(first, second), (second, first)] {
    system[atom].bonded.push_unique(other)
    system[atom].bonded.sort()
  }
}
