// Tells the user why two systems can't be matched.
import ./atoms { Atom }
import ./culprits
import ./molecules { Inventory }
import ./templates { Template }

// `atom` is the first atom of a target molecule that has no source, and `center` is a target atom
// too. `origin` is a source atom. `only_hands` holds what went wrong once hands counted.
pub type Mismatch =
  | unknown_molecule(atom: Size, title: Text, lookalike: Text?)
  | too_few_copies(title: Text, wanted: Size, found: Size)
  | lost_piece(origin: Size, label: Text)
  | other_hands(center: Size, label: Text, title: Text)
  | only_hands(Mismatch)

pub fn Mismatch.message(self) -> Text {
  match self {
    :unknown_molecule(atom, title, lookalike) => {
      hint = if lookalike is some(other) { ". The closest is {other}" } else { "" }
      "no source molecule has the elements and bonds of {title} at target atom {atom + 1}{hint}"
    }
    :too_few_copies(title, wanted, found) =>
      "the target has {wanted} copies of {title}, but the source has only {found}"
    :lost_piece(origin, label) =>
      "the --omit options cut a molecule into pieces, and the match would keep one but lose "
        + "source atom {origin + 1} ({label}), which they don't name"
    :other_hands(center, label, title) =>
      "the source has {title} only with other hands, and it differs at "
        + "target atom {center + 1} ({label})"
    :only_hands(cause) => "only hands prevent a match. When they count, {cause.message()}"
  }
}

// Says why a target template is of none of the source's kinds. `offered` has a molecule of each.
pub fn explain_missing(
  target: Inventory,
  template: Size,
  source: Inventory,
  offered: [[Atom]],
) -> Mismatch {
  first_copy = target.runs.first_where(run => target.forms[run.form].template == template)
    else panic("a template has a copy")
  wanted = target.templates[template]
  if culprits.find(wanted.atoms, offered) is some(position) {
    var center = copy wanted.atoms[position]
    center.residue_number += first_copy.first_residue
    atom = first_copy.first_atom + target.forms[first_copy.form].offsets[position]
    return :other_hands(atom, center.label(), wanted.title())
  }

  :unknown_molecule(first_copy.first_atom, wanted.title(), lookalike(wanted, source))
}

// The source molecule that was probably meant. Its formula shows the user what there is to omit.
fn lookalike(wanted: Template, source: Inventory) -> Text? {
  (sequence, formula) = (wanted.sequence(), wanted.formula())
  source.templates
    .first_where(offered => offered.sequence() == sequence or offered.formula() == formula)
    ?.title()
}
