// The steps by which a run saves its outputs, so that no failure or other run can leave a table
// beside a recording that it doesn't describe.
import cli
import io
import ./conversion { Conversion }
import ./dcd
import ./drafts { Draft }
import ./output { DamagedEarlier, Output }
import ./overwriting
import ./recording { Recording, Unreadable }
import ./report { Report }
import ./saved_match { Difference }
import ./table_draft { TableDraft }
import ./writing

// A run that converts `input` to `out`, or with `append` onto the end of it.
pub data Request { table: cli.File, input: cli.File, out: cli.File, append: Bool }

// The counts of frames in a run with --append.
pub data Appended { added: Size, in_all: Size }

pub type Refusal =
  | other_atoms(found: Size)  // The input has another number of atoms than the source.
  | other_match(Difference)   // The table doesn't show that the earlier frames have this match.
  | out_replaced              // Another program saved `out` during the run.

// Committing the recording failed, but perhaps only once it was in place.
pub data Unconfirmed { reason: io.Error, appended: Appended? }

pub fn save_table(file: cli.File, explanation: Report) {
  table = drafts.when_free(() => TableDraft.begin(file))
  table.write(explanation)
  table.commit()
}

pub fn save_both(request: Request, explanation: Report) -> Appended? {
  // 1. Begin both drafts, which keeps other runs out before any recording is read.
  (table, converted) = drafts.when_free(() => begin_drafts(request)) catch io.Error(e) {
    // If step 2 would refuse the run too, that's what the user is told.
    _ = Recordings.open(request, explanation).output(explanation)
    fail e
  }

  // 2. Open the recordings, and refuse any that doesn't fit.
  recordings = Recordings.open(request, explanation)
  job = recordings.output(explanation)

  // 3. Choose the order, since two files can't be replaced at once and a run may end between them.
  is_table_first = may_table_go_first(request, explanation)

  // 4. Write both drafts in full.
  writing.write_draft(job, converted, () => table.write(explanation))

  // 5. Don't drop frames that another program has saved meanwhile.
  if request.append and io.stat(request.out.path()) != recordings.earlier?.opened_as {
    fail Refusal.out_replaced
  }

  // 6. Replace or remove the old table, before the recording changes.
  if is_table_first { table.commit() } else { table.remove_old() }
  overwriting.refuse_by_saved_table(request.table, request.out)

  // 7. Replace the recording, and then save the table if it had to wait.
  counts = Appended { added: recordings.input.header.frames, in_all: job.header.frames }
  appended: Appended? = if request.append { counts } else { none }
  converted.commit() catch reason { fail Unconfirmed { reason, appended } }
  if not is_table_first { table.commit() }
  appended
}

fn begin_drafts(request: Request) -> (TableDraft, Draft) {
  table = TableDraft.begin(request.table)
  converted = Draft.begin(request.out.path()) catch e {
    if e.reason is :busy {
      overwriting.refuse_by_draft(table, request.table, request.out)
    }

    fail e
  }

  (table, converted)
}

// No part can be added without a table, so the new one goes first unless it might misdescribe the
// frames that are at `out` now. With --append, those have already been found to have this match.
fn may_table_go_first(request: Request, explanation: Report) -> Bool {
  request.append
    or io.stat(request.out.path()) is none
    or saved_match.first_difference(request.table.path(), explanation) is none
}

// `earlier` is the recording at `out`, if frames are to be added to one.
type Recordings { input: Recording, earlier: Recording? }

fn Recordings.open(request: Request, explanation: Report) -> Recordings {
  input = Recording.open(request.input.path())
  atoms = input.header.layout.atoms
  if atoms != explanation.source.size { fail Refusal.other_atoms(atoms) }

  // Atoms are assigned once for a whole recording, and only its table says how.
  earlier = if request.append { open_earlier(request.out.path()) } else { none }
  if earlier is some(kept) and kept.header.frames > 0 {
    difference = saved_match.first_difference(request.table.path(), explanation)
    if difference is some(first) { fail Refusal.other_match(first) }
  }

  Recordings { input, earlier }
}

// Unlike `io.exists`, `io.stat` finds nothing at a link whose file is yet to be written.
fn open_earlier(out: Path) -> Recording? {
  {
    if io.stat(out) is none { none } else { Recording.open(out) }
  } catch e {
    match e {
      dcd.Error(problem) => fail DamagedEarlier { problem }
      io.Error(reason) => fail Unreadable { reason }
      else => fail e
    }
  }
}

// Fails with a `dcd.Clash` if the converted frames can't follow the earlier ones.
fn Recordings.output(self, explanation: Report) -> Output {
  added = Conversion(@input, explanation.found.source_of, explanation.found.stretch_sizes())
  if @earlier is some(kept) { Output.after(kept, added) } else { Output(added) }
}
