// Gives molecules their hands, from the descriptions' coordinates.
import ./assignment { Match }
import ./atoms { Hand, Point }
import ./geometry { Shape }
import ./molecules { Inventory }

// A point for each atom of both systems.
pub data Coordinates { target: [Point], source: [Point] }

// An atom's hand can't be told. Each case holds the message for the user.
pub type BadCoordinates = in_target(Text) | in_source(Text)

// Returns the target's molecules and the source's, with hands for the kinds that the target has.
pub fn examine(target: Shape, source: Shape, by_bonds: Match) -> (Inventory, Inventory) {
  kinds = by_bonds.kinds
  is_wanted = kinds.of_source_template.map(kind => kinds.all[kind].target_copies > 0)
  source_hands = list_hands(source, by_bonds.source, template => is_wanted[template]) catch flaw {
    fail BadCoordinates.in_source(flaw.message(source.system))
  }

  target_hands = list_hands(target, by_bonds.target, _ => true) catch flaw {
    fail BadCoordinates.in_target(flaw.message(target.system))
  }

  (by_bonds.target.with_hands(target_hands), by_bonds.source.with_hands(source_hands))
}

fn list_hands(shape: Shape, inventory: Inventory, is_examined: fn(Size) -> Bool) -> List<Hand?> {
  var hands = List<Hand?>.filled(shape.system.size, none)
  inventory.each_stretch(stretch => {
    if not is_examined(inventory.forms[stretch.form].template) { return }
    for atom in stretch.first_atom..stretch.first_atom + stretch.size {
      hands[atom] = shape.hand(atom)
    }
  })

  hands
}
