// The table while it's being saved.
//
// With `--table /dev/null`, the user wants no table. A device can't be replaced by a draft, so then
// there is none, and each step here does nothing.
import cli
import ./drafts { Draft }
import ./report { Report }

pub type TableDraft { draft: Draft? }

pub fn TableDraft.begin(table: cli.File) -> TableDraft {
  TableDraft { draft: if table.text() == "/dev/null" { none } else { Draft.begin(table.path()) } }
}

pub fn TableDraft.write(self, explanation: Report) {
  draft = @draft else return
  var written = 0
  explanation.write_table(rows => {
    draft.write_at(written, rows)
    written += rows.size
  })

  draft.sync()
}

pub fn TableDraft.commit(self) {
  if @draft is some(draft) { draft.commit() }
}

pub fn TableDraft.remove_old(self) {
  if @draft is some(draft) { draft.remove_old() }
}

pub fn TableDraft.is_spelled_like(self, output: Path) -> Bool {
  @draft is some(draft) and draft.is_spelled_like(output)
}
