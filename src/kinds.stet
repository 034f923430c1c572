// Sorts both systems' molecules into kinds, within which any copy can stand for any other.
import parallel
import ./isomorphism
import ./mismatch { Mismatch }
import ./molecules { Inventory }
import ./templates { Template }

pub data Kinds {
  all: List<Kind>,  // In the order of their first copies in the source
  of_source_template: List<Size>,
  of_target_template: List<Size>,
  orders: List<List<Size>>,  // Each target template's match with its kind's template
}

pub fn Kinds.known_order(self, target_template: Size, source_template: Size) -> List<Size>? {
  if @all[@of_target_template[target_template]].template != source_template { return none }
  @orders[target_template]
}

// The molecules of both systems that have the same elements and bonds, and hands if they count.
pub data Kind {
  template: Size,  // That of the first copy in the source
  source_copies: Size = 0,
  target_copies: Size = 0,
}

// Fails with a `Mismatch` unless the source has enough copies of every kind in the target.
pub fn sort_into_kinds(target: Inventory, source: Inventory) -> Kinds {
  var catalog = Catalog { templates: source.templates }, of_source_template = List<Size>()
  for template, fingerprint in parallel.map(source.templates, template => template.fingerprint()) {
    of_source_template.push(catalog.add(template, fingerprint))
  }

  looked_up =
    parallel.map(target.templates, template => catalog.look_up(template, template.fingerprint()))
  var all = take catalog.kinds, of_target_template = List<Size>(), orders = List<List<Size>>()
  for template, found in take looked_up {
    (kind, order) = found else {
      offered = all.map(known => source.templates[known.template].atoms[..])
      fail mismatch.explain_missing(target, template, source, offered)
    }

    orders.push(order)
    of_target_template.push(kind)
  }

  for run in source.runs {
    all[of_source_template[source.forms[run.form].template]].source_copies += run.copies
  }

  for run in target.runs {
    all[of_target_template[target.forms[run.form].template]].target_copies += run.copies
  }

  if all.first_where(kind => kind.target_copies > kind.source_copies) is some(kind) {
    title = source.templates[kind.template].title()
    fail Mismatch.too_few_copies(title, kind.target_copies, kind.source_copies)
  }

  Kinds { all, of_source_template, of_target_template, orders }
}

// The kinds that have been seen so far, in the order of their first copies in the source.
type Catalog {
  templates: [Template],
  kinds: List<Kind> = [],
  by_fingerprint: Map<u64, List<Size>> = Map(),
}

// Returns the template's kind, and its match with that kind's template.
fn Catalog.look_up(self, template: Template, fingerprint: u64) -> (Size, List<Size>)? {
  for kind in try @by_fingerprint.get(fingerprint) {
    if isomorphism.find(template.atoms, @templates[@kinds[kind].template].atoms) is some(order) {
      return (kind, order)
    }
  }

  none
}

fn Catalog.add(edit self, template: Size, fingerprint: u64) -> Size {
  if @look_up(@templates[template], fingerprint) is some((kind, _)) { return kind }
  @by_fingerprint.get_or_insert(fingerprint, []).push(@kinds.size)
  @kinds.push(Kind { template })
  @kinds.size - 1
}
