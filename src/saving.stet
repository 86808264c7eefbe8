// Saving models that have been checked. A model is never edited: a revision is a new one.
import json { AsText }
import sql { Row }
import server/db { Tx }
import ./access { Member }
import ./models { Checked }
import ./transcript { Exon }
import ./verdict { Rejection, Status }

// It's written by `insert` and not by a statement, so that a claim can name each of its columns.
pub data NewModel is Row {
  id: Int,
  annotator_id: Text,
  gene: Text,
  transcript: Text?,
  reference: Text,
  version: Int,
  exons: AsText<List<Exon>>,
  status: Status,
  rejection: AsText<Rejection>?,
}

spec fn is_row_of(row: NewModel, member: Member, model: Checked) -> Bool {
  row.annotator_id == member.account().id
    and row.gene == model.gene
    and row.transcript == model.transcript
    and row.reference == model.reference
    and row.version == model.verdict.version
    and row.exons.value == model.exons
    and row.status == model.verdict.status
    and row.rejection?.value == model.verdict.rejection
}

fn new_row(id: Int, member: Member, model: Checked) -> NewModel {
  NewModel {
    id,
    annotator_id: member.account().id,
    gene: model.gene,
    transcript: model.transcript,
    reference: model.reference,
    version: model.verdict.version,
    exons: AsText(model.exons),
    status: model.verdict.status,
    rejection: model.verdict.rejection.map(why => AsText(why)),
  }
}

// They're in ascending order.
fn reserve_ids(edit tx: Tx, count: Size) -> List<Int> {
  tx.execute_all<Int>("select nextval('model_id_seq') from generate_series(1, {count})")
}

// ## One model, or a file's
// Both hold their annotator's seat until the commit. A removal waits for that, so neither may hold
// it while it waits for a withdrawal, which can take minutes.

// Returns the new model's id. A rejected model is saved too, so that curators can find it.
pub fn save(member: Member, edit tx: Tx, model: Checked) -> Int {
  // **The row is what was checked, with its verdict.**
  claim before db.Tx.insert<access.Models, sql.OneOwner, NewModel>(_, _, row) {
    is_row_of(row, member, model)
  }

  // **A removal can't come between this and the commit.**
  claim if succeeds { access.hold_seat(_, member) returned _ }

  id = reserve_ids(edit tx, 1)[0]
  tx.insert(access.own_models(member), new_row(id, member, model))

  // This comes last, since the insert may have to wait for a withdrawal.
  _ = access.hold_seat(edit tx, member)
  id
}

// Like `save`, in a few round trips for thousands. Their ids are in ascending order. Call
// `references.hold` on their versions first.
pub fn save_all(member: Member, edit tx: Tx, models: [Checked]) -> List<Int> {
  // **Each row is what was checked, with its own verdict.**
  claim before db.Tx.insert_all<access.Models, sql.OneOwner, NewModel>(_, _, items, _) {
    items.size == models.size and every i, row in items { is_row_of(row, member, models[i]) }
  }

  // **A removal can't come between this and the commit.**
  claim if succeeds { access.hold_seat(_, member) returned _ }

  ids = reserve_ids(edit tx, models.size)
  rows = List.filled_by(models.size, i => new_row(ids[i], member, models[i]))

  // This can come first, since no withdrawal can be in the insert's way. And it has to, since
  // `member` is from an earlier transaction, and the insert would fail if their role has changed.
  held = access.hold_seat(edit tx, member)
  _ = tx.insert_all(access.own_models(held), rows)
  ids
}
