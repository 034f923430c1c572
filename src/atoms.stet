// What a description says about each atom. A single molecule is a list of these.
import vectors { Vec3 }

pub data Atom {
  name: Text,
  element: Element,
  residue_name: Text = "",
  residue_number: Int = 0,
  bonded: List<Size> = [],  // Positions in the same list, in rising order. Both ends list a bond.
  hand: Hand? = none,       // Only a center has one, and only once its molecule has been examined.
}

// Names an atom for a reader, as in "ALA:12 CA".
pub fn Atom.label(self) -> Text { "{@residue_name}:{@residue_number} {@name}" }

// The sign of a center's volume, with its neighbors taken in the order that they're listed. So it
// isn't R or S, and listing two of them the other way round mirrors it.
pub type Hand = left | right

pub fn Hand.mirrored(self) -> Hand {
  if self is :left { :right } else { :left }
}

pub fn has_centers(molecule: [Atom]) -> Bool { molecule.any(atom => atom.hand is not none) }

pub fn without_hands(molecule: [Atom]) -> List<Atom> {
  molecule.map(atom => Atom { ..atom, hand: none })
}

// Where a description puts an atom, in angstroms.
pub type Point = Vec3<F64>

// The source atoms that the user asked to leave out, even of molecules that are kept.
pub data Omissions { elements: List<Element> = [], names: List<Text> = [] }

pub fn Omissions.cover(self, element: Element, name: Text) -> Bool {
  @elements.has(element) or @names.has(name)
}

// A chemical element, or one of the massless sites that force fields add.
pub type Element { pub readonly number: Int } where 0 <= number < symbols.size

// LP is a lone pair, and Du is a dummy atom.
const symbols = list_words("""
  H He Li Be B C N O F Ne Na Mg Al Si P S Cl Ar K Ca Sc Ti V Cr Mn Fe Co Ni Cu Zn Ga Ge As Se Br Kr
  Rb Sr Y Zr Nb Mo Tc Ru Rh Pd Ag Cd In Sn Sb Te I Xe Cs Ba La Ce Pr Nd Pm Sm Eu Gd Tb Dy Ho Er Tm
  Yb Lu Hf Ta W Re Os Ir Pt Au Hg Tl Pb Bi Po At Rn Fr Ra Ac Th Pa U Np Pu Am Cm Bk Cf Es Fm Md No
  Lr Rf Db Sg Bh Hs Mt Ds Rg Cn Nh Fl Mc Lv Ts Og LP Du
  """)

fn list_words(text: Str) -> List<Text> { text.words().map(word => copy word) }

// Case matters, so that a force field's carbon types "ca" and "CA" are never taken for calcium.
pub fn Element.from_symbol(symbol: Str) -> Element? {
  Element { number: try symbols.find_where(known => known == symbol) }
}

pub fn Element.symbol(self) -> Str { symbols[@number] }

pub Element is Shown {
  fn text(self) -> Text { @symbol() }
}

pub Element is FromText {
  misfit = "must be an element's symbol, such as H or Cl"
  fn read(text: Str) -> Element? { Element.from_symbol(text) }
}

expect symbols.size == 118 + 2
expect Element.from_symbol("Ca")?.symbol() == "Ca"
expect Element.from_symbol("CA") is none
