// Reads the ordinary atom and bond lines in a chunk of a MOL2 file, 64 bytes at a time.
//
// It doesn't know which record it's in, so chunks can be scanned in any order. It refuses nothing:
// a line that's unusual in any way is left for mol2.stet to read or refuse.
import masks
import ./atoms { Element }
import ./topology { Naming }

pub data Scan {
  batches: List<Batch> = [],
  spellings: List<(Spelling, Element)> = [],
  atoms: List<u16> = [],         // Positions in `spellings`
  bonds: List<(u32, u32)> = [],  // Pairs of different ids
}

// Lines of one sort that are next to each other. `start` and `end` are in bytes.
pub data Batch { sort: Sort, start: Size, end: Size, lines: Size, last_residue: i32 = 0 }

// A batch of atoms always comes right after an atom's line, and its ids count on from that one's.
pub type Sort = atoms | bonds | other

// The columns of an atom's line that its role depends on. Each word has up to eight letters.
pub data Spelling { name: u64, atom_type: u64, residue_name: u64, residue_step: Int }

pub fn Spelling.naming(self, element: Element) -> Naming {
  Naming { name: text_of(@name), element, residue_name: text_of(@residue_name) }
}

fn text_of(word: u64) -> Text { word.le_bytes()[..].cut(0).0.utf8_lossy() }

const window_bytes = 64

// An atom's line is looked at through two windows, and a word is loaded whole.
const reach_bytes = 2 * window_bytes + 8

// `text` begins at the start of a line.
pub fn scan(text: [u8]) -> Scan {
  var found = Scan {}, slots = [u16(0); slot_count], at: Size = 0
  while at < text.size {
    at = found.add_bonds(text, at)
    if at == text.size { break }

    start = at
    at = min(at + text[at..].find_or_end('\n') + 1, text.size)
    found.add_other(start, at)
    at = found.add_atoms_after(text, start, at, edit slots)
  }

  found
}

fn Scan.add_other(edit self, start: Size, end: Size) {
  if edit @batches.last() is some(last) and last.sort is :other {
    last.end = end
    last.lines += 1
  } else {
    @batches.push(Batch { sort: :other, start, end, lines: 1 })
  }
}

// Returns the start of the first line that isn't an ordinary bond.
simd fn Scan.add_bonds(edit self, text: [u8], start: Size) -> Size {
  before = @bonds.size
  var at = start
  while at + reach_bytes <= text.size {
    line = read_bond(text[at..at + reach_bytes]) else break
    @bonds.push((line.first, line.second))
    at += line.size
  }

  if at > start {
    @batches.push(Batch { sort: :bonds, start, end: at, lines: @bonds.size - before })
  }

  at
}

// If the line at `previous` is an ordinary atom, adds those that follow on from it at `start`.
// Returns the start of the first line that's left.
simd fn Scan.add_atoms_after(
  edit self,
  text: [u8],
  previous: Size,
  start: Size,
  edit slots: [u16; slot_count],
) -> Size {
  if previous + reach_bytes > text.size { return start }
  AtomLine { id, residue_number, .. } =
    read_atom(text[previous..previous + reach_bytes]) else return start

  var at = start, next_id = id + 1, last_residue = residue_number
  while at + reach_bytes <= text.size {
    line = read_atom(text[at..at + reach_bytes]) else break
    if line.id != next_id { break }
    spelling = Spelling {
      name: line.name,
      atom_type: line.atom_type,
      residue_name: line.residue_name,
      residue_step: Int(line.residue_number) - last_residue,
    }

    position = @position_of(spelling, edit slots) else break
    @atoms.push(position)
    (at, next_id, last_residue) = (at + line.size, next_id + 1, line.residue_number)
  }

  if at > start {
    lines = next_id - id - 1
    @batches.push(Batch { sort: :atoms, start, end: at, lines, last_residue: i32(last_residue) })
  }

  at
}

// A slot of the hash table holds a position in `spellings` plus one, or 0 if it's free.
const slot_bits = 13
const slot_count = 1 << slot_bits

// Returns none if the type names no element, or the table is half full.
inline fn Scan.position_of(edit self, spelling: Spelling, edit slots: [u16; slot_count]) -> u16? {
  mixed = spelling.name ^ spelling.residue_name.rotate_left(29) ^ spelling.atom_type.rotate_left(47)
  hash = (mixed +% u64.wrap(spelling.residue_step)) *% 0x9e37_79b9_7f4a_7c15
  var slot = Int(hash >> (64 - slot_bits))
  while slots[slot] != 0 {
    if @spellings[slots[slot] - 1].0 == spelling { return slots[slot] - 1 }
    slot = (slot + 1) % slot_count
  }

  if @spellings.size >= slot_count / 2 { return none }
  @spellings.push((spelling, try element_of(spelling.atom_type)))
  slots[slot] = u16(@spellings.size)
  slots[slot] - 1
}

fn element_of(atom_type: u64) -> Element? { Element.from_symbol(text_of(atom_type).cut('.').0) }

// The words in a window, up to the first byte that's neither printable ASCII nor a blank. Each mask
// has a bit for each byte, and a word's end is the byte after it.
type Words { letters: u64, starts: u64, ends: u64, stop: Int }

inline fn Words.in_window(window: [u8]) -> Words {
  require window.size == window_bytes

  printable = masks.bitmask_x64(k => i8.wrap(window[k]) > i8(' '))
  blank = masks.bitmask_x64(k => (window[k] == ' ') | (window[k] == '\t') | (window[k] == '\r'))
  stops = ~(printable | blank)
  letters = printable & (stops -% 1) & ~stops
  follows_letter = letters <<% 1
  Words {
    letters,
    starts: letters & ~follows_letter,
    ends: follows_letter & ~letters,
    stop: masks.first_set_bit(stops),
  }
}

// Once the words that end in the window have run out, `end` is `window_bytes`.
type Word { start: Int, end: Int }

inline fn Words.next(edit self) -> Word {
  word = Word { start: masks.first_set_bit(@starts), end: masks.first_set_bit(@ends) }
  @starts = masks.clear_first_set_bit(@starts)
  @ends = masks.clear_first_set_bit(@ends)
  word
}

inline fn Words.end_line(self, window: [u8]) -> Bool {
  @stop < window_bytes and window[@stop] == '\n'
}

inline fn Word.size(self) -> Int { @end - @start }

// A word of up to eight bytes, with zeros before it in the low bytes.
inline fn Word.load_high(self, line: [u8]) -> u64? {
  if not (1 <= @size() <= 8) { return none }
  line.load_le64(@start) <<% (64 - 8 * @size())
}

inline fn Word.letters(self, line: [u8]) -> u64? { (try @load_high(line)) >> (64 - 8 * @size()) }

const each_byte: u64 = 0x0101_0101_0101_0101

// Reads up to eight digits at once, by adding up pairs, then fours, and then all eight.
inline fn Word.number(self, line: [u8]) -> u32? {
  letters = try @load_high(line)
  digits = letters ^ ((each_byte * '0') <<% (64 - 8 * @size()))
  if (digits +% each_byte * (0x80 - 10)) & (each_byte * 0x80) != 0 { return none }
  pairs = ((digits *% (10 << 8 | 1)) >> 8) & 0x00ff_00ff_00ff_00ff
  fours = ((pairs *% (100 << 16 | 1)) >> 16) & 0x0000_ffff_0000_ffff
  u32((fours *% (10_000 << 32 | 1)) >> 32)
}

type BondLine { first: u32, second: u32, size: Size }

const not_connected: u64 = 0x636e  // "nc"

inline fn read_bond(line: [u8]) -> BondLine? {
  require line.size == reach_bytes

  var words = Words.in_window(line[..window_bytes])
  if not words.end_line(line) or words.starts.count_ones() < 4 { return none }
  if not line[words.next().start].is_digit() { return none }
  first = try words.next().number(line)
  second = try words.next().number(line)
  if first == second or (try words.next().letters(line)) == not_connected { return none }
  BondLine { first, second, size: words.stop + 1 }
}

type AtomLine {
  id: u32,
  name: u64,
  atom_type: u64,
  residue_number: u32,
  residue_name: u64,
  size: Size,
}

// The first window has to reach past the coordinates, and the second goes on from there.
inline fn read_atom(line: [u8]) -> AtomLine? {
  require line.size == reach_bytes

  var front = Words.in_window(line[..window_bytes])
  id_word = front.next()
  name_word = front.next()
  for _ in 0..2 { _ = front.next() }
  middle = front.next().end
  if middle >= window_bytes { return none }

  coordinates =
    front.letters & ((u64(1) << middle) - 1) & ~((u64(1) << min(name_word.end, middle)) - 1)
  if not are_decimals(line[..window_bytes], coordinates) { return none }

  rest = line[middle..]
  var back = Words.in_window(rest[..window_bytes])
  if not back.end_line(rest) { return none }
  AtomLine {
    id: try id_word.number(line),
    name: try name_word.letters(line),
    atom_type: try back.next().letters(rest),
    residue_number: try back.next().number(rest),
    residue_name: try back.next().letters(rest),
    size: middle + back.stop + 1,
  }
}

// Whether each word in `letters` is written as 12, -12, 12.5 or -12.5 is.
inline fn are_decimals(window: [u8], letters: u64) -> Bool {
  require window.size == window_bytes

  digits = letters & masks.bitmask_x64(k => window[k] -% '0' < 10)
  points = letters & masks.bitmask_x64(k => window[k] == '.')
  signs = letters & masks.bitmask_x64(k => window[k] == '-')
  before_digit = digits >> 1
  good_points = points & before_digit & (digits <<% 1)
  good_signs = signs & before_digit & ~(letters <<% 1)

  // Adding a word's first point carries to the word's end, and leaves only a second point set.
  second_points = (letters +% points) & points
  (digits | (good_points & ~second_points) | good_signs) == letters
}
