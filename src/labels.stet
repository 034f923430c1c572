// Says what each molecule is called when a kind's copies in the two systems are compared.
//
// Many MOL2 writers end a residue's name with its number, so renumbering changes the name. But LG1
// and LG2 may be real names, so the numbers come off only if a target copy has no namesake.
import parallel
import ./kinds { Kinds }
import ./molecules { Inventory, Run }
import ./pairing { Group, Range }
import ./templates { Template }
import ./topology { intern }

pub type Labels {
  pub readonly inventory: read Inventory,
  pub readonly groups: List<List<Group>>,  // By kind
  shortened: Set<Template> = Set(),        // Templates whose names have lost their numbers
  shortened_of: Map<u32, u32> = Map(),     // By a run's first molecule
}

// The template that a run is compared by. The shortened ones are numbered after the inventory's.
pub fn Labels.template_of(self, run: Run) -> Size {
  position = @shortened_of.get(run.first_molecule) else return @inventory.forms[run.form].template
  @inventory.templates.size + position
}

pub fn Labels.template(self, number: Size) -> read Template {
  written = @inventory.templates.size
  if number < written { @inventory.templates[number] } else { @shortened.key_at(number - written) }
}

// Returns the target's labels and the source's.
pub fn compare(target: Inventory, source: Inventory, kinds: Kinds) -> (Labels, Labels) {
  var names = Set<Text>()
  var wanted = Labels.as_written(target, kinds.of_target_template, kinds.all.size, edit names)
  var offered = Labels.as_written(source, kinds.of_source_template, kinds.all.size, edit names)
  for kind in 0..kinds.all.size {
    if have_namesakes(wanted.groups[kind], offered.groups[kind]) { continue }
    wanted.drop_numbers(kind, edit names)
    offered.drop_numbers(kind, edit names)
  }

  (wanted, offered)
}

fn Labels.as_written(
  inventory: Inventory,
  kind_of_template: [Size],
  kind_count: Size,
  edit names: Set<Text>,
) -> Labels {
  var names_of_template = List<u32>()
  for text in take parallel.map(inventory.templates, template => label_names(template)) {
    names_of_template.push(intern(edit names, text))
  }

  var groups = List<List<Group>>.filled(kind_count, [])
  for run in inventory.runs {
    template = inventory.forms[run.form].template
    groups[kind_of_template[template]].push(Group {
      molecules: Range { first: run.first_molecule, count: run.copies },
      names: names_of_template[template],
      first_residue: run.first_residue,
    })
  }

  Labels { inventory, groups }
}

// A residue can have several sites with no bonds, such as lone pairs, and only their own names tell
// them apart.
fn label_names(template: Template) -> Text {
  if template.atoms is [only] { "{only.residue_name} {only.name}" } else { template.sequence() }
}

fn have_namesakes(targets: [Group], sources: [Group]) -> Bool {
  if targets.is_empty() { return true }
  offered = Set.of(sources.map(group => group.names))
  targets.all(group => offered.has(group.names))
}

// Takes the numbers off a kind's residue names, if all of them end in their own.
fn Labels.drop_numbers(edit self, kind: Size, edit names: Set<Text>) {
  var positions = List<u32>()
  for group in @groups[kind] {
    // A group's copies have the same names, which can't end in two numbers in a row.
    if group.molecules.count > 1 { return }
    run = @inventory.run_of(group.molecules.first)
    written = @inventory.templates[@inventory.forms[run.form].template]
    template = written.without_numbers(run.first_residue) else return
    positions.push(intern(edit @shortened, template))
  }

  for n, edit group in @groups[kind] {
    @shortened_of[group.molecules.first] = positions[n]
    group.names = intern(edit names, label_names(@shortened.key_at(positions[n])))
  }
}
