// Chooses whole source molecules whose pieces are just the target's molecules. That's needed when
// the --omit options cut molecules into pieces, and the usual pairing would keep only part of one.
import graph
import ./assignment { Match }
import ./faithful
import ./molecules
import ./subset_sum { Stock }
import ./topology { Topology }

// A molecule before it's cut. Its pieces are molecules of the match's source.
type Whole { pieces: List<u32> = [], kinds: List<Size> = [], unpaired: Size = 0 }

// Molecules that are cut into the same kinds of piece. Those with the fewest pieces that the usual
// pairing left out come first.
type Family { stock: Stock, members: List<Whole> }

// Kinds that share no molecule with any others, so they can be worked out on their own.
type Cluster { wanted: Map<Size, Int> = Map(), families: List<Family> = [] }

// Returns whether each of the source's pieces is to be passed over, or none if no choice will do.
// However the target's molecules are paired with the others, no atom is lost.
pub fn choose(source: Topology, usual: Match) -> List<Bool>? {
  var is_passed_over = List.filled(usual.source.molecule_count(), true)
  for cluster in list_clusters(list_families(source, usual), usual) {
    for n, count in try cluster.count_kept() {
      members = cluster.families[n].members[..]

      // Where only uncut molecules are kept, any will do, so their names can choose among them.
      is_any = members[0].kinds is [kind] and count == cluster.wanted[kind]
      for whole in if is_any { members } else { members[..count] } {
        for piece in whole.pieces { is_passed_over[piece] = false }
      }
    }
  }

  is_passed_over
}

fn list_wholes(source: Topology, usual: Match) -> List<Whole> {
  uncut = molecules.take_inventory(source)
  var whole_of = List.filled(source.size, u32(0))
  uncut.each_stretch(stretch => {
    for edit whole in whole_of[stretch.first_atom..][..stretch.size] { whole = stretch.molecule }
  })

  is_used = faithful.mark_used(usual.source_of, source.size) else panic("the match was checked")
  var wholes = List.filled(uncut.molecule_count(), Whole {})
  usual.source.each_stretch(stretch => {
    if stretch.position > 0 { return }
    edit whole = wholes[whole_of[stretch.first_atom]]
    whole.pieces.push(stretch.molecule)
    whole.kinds.push(usual.kinds.of_source_template[usual.source.forms[stretch.form].template])
    if not is_used[stretch.first_atom] { whole.unpaired += 1 }
  })

  wholes
}

fn list_families(source: Topology, usual: Match) -> List<Family> {
  var by_kinds = Map<List<Size>, List<Whole>>()
  for whole in take list_wholes(source, usual) {
    if not whole.pieces.is_empty() { by_kinds.get_or_insert(whole.kinds.sorted(), []).push(whole) }
  }

  var families = List<Family>()
  for kinds, members in by_kinds {
    var pieces = Map<Size, Int>()
    for kind in kinds { pieces.increment(kind) }
    families.push(Family {
      stock: Stock { pieces, copies: members.size },
      members: members.sorted_by(whole => whole.unpaired),
    })
  }

  families
}

// A family that the target has no room for is in no cluster.
fn list_clusters(take families: List<Family>, usual: Match) -> List<Cluster> {
  var wanted = Map<Size, Int>(), tied = graph.UnionFind.new()
  for index, kind in usual.kinds.all { wanted[index] = kind.target_copies }
  families.retain(family => family.stock.usable_copies(wanted) > 0)
  for family in families {
    for kind, _ in family.stock.pieces { _ = tied.union(kind, family.first_kind()) }
  }

  var clusters = Map<Size, Cluster>()
  for kind, count in wanted {
    clusters.get_or_insert(tied.find(kind), Cluster {}).wanted[kind] = count
  }

  for family in take families {
    clusters[tied.find(family.first_kind())].families.push(family)
  }

  clusters.values()
}

fn Family.first_kind(self) -> Size { @members[0].kinds[0] }

// How many of each family to keep. The usual pairing went by names and numbers, so the molecules
// that it kept whole stay, if others can make up the rest.
fn Cluster.count_kept(self) -> List<Int>? {
  intact = @families.map(family => family.members.count(whole => whole.unpaired == 0))
  var missing = copy @wanted, others = List<Stock>()
  for n, family in @families {
    for kind, count in family.stock.pieces { missing[kind] -= count * intact[n] }
    others.push(Stock { ..family.stock, copies: family.stock.copies - intact[n] })
  }

  if subset_sum.solve(others, missing) is some(more) {
    return List.filled_by(more.size, n => intact[n] + more[n])
  }

  subset_sum.solve(@families.map(family => family.stock), @wanted)
}
