// Submitting a model, and reading it back. A model is never edited: a revision is a new one.
import error
import format { Flat }
import json { AsText, Json }
import sql { Row }
import server/auth
import server/db { Tx }
import server/db_group
import server/http { Created, Request, SignedIn }
import server/verbs { Verbs }
import ./access { Member, Membership }
import ./references { ReferenceName, Version }
import ./sessions
import ./transcript { Exon, Malformed, Transcript }
import ./verdict { Rejection, Status, Verdict }

// Titin has 363 exons and about 108,000 coding bases.
const max_exons_per_model = 5_000
const max_coding_length_per_model = 1_000_000

pub fn add_routes(edit router: http.Router<Text>) {
  router.with(http.Options { max_body: 1 << 20 }, group => {
    group.change_then("POST /projects/:project/models", submit, show_submitted)
  })

  router.read("GET /models/:id", show)
}

pub type Gene = Text where 1 <= it.char_count() <= 200
pub type TranscriptId = Text where 1 <= it.char_count() <= 200
pub type Exons = List<Exon> where it.size <= max_exons_per_model

pub data Submission is Json { gene: Gene, reference: ReferenceName, version: Version, exons: Exons }

// Why a submission gets no verdict, and isn't saved.
pub type Refusal = malformed(Malformed) | too_long | no_reference

pub fn Refusal.reason(self) -> error.Sentence {
  match self {
    :malformed(:no_exons) => "A model needs an exon."
    :malformed(:mixed_strands) => "The exons have to be on one strand."
    :malformed(:overlap(position)) => "Two exons overlap at position {position}."
    :too_long => "A model may have at most {max_coding_length_per_model} coding bases."
    :no_reference => "There's no such version of that reference."
  }
}

// Only some have a code of their own.
pub fn Refusal.code(self, otherwise: error.Sentence = "") -> error.Sentence {
  if self is :no_reference { "no_reference" } else { otherwise }
}

// A model and its verdict. Only `check` makes one, and nothing else can be saved.
pub type Checked {
  pub readonly gene: Text,
  pub readonly transcript: Text?,
  pub readonly reference: Text,
  pub readonly exons: List<Exon>,
  pub readonly verdict: Verdict,
}

pub fn check(edit tx: Tx, new: Submission, transcript: Text?) -> Checked {
  // **It's the same model, with the verdict on its exons against the version that it names.**
  claim if succeeds {
    result.gene == new.gene
      and result.transcript == transcript
      and result.reference == new.reference
      and result.verdict.version == new.version
      and is_permutation(result.exons, new.exons)
  }

  claim if succeeds {
    any references.fetch_excerpt(_, model, name, version) returned some(excerpt) {
      model.exons == result.exons
        and name == new.reference
        and version == new.version
        and result.verdict == verdict.judge(model, excerpt)
    }
  }

  model = Transcript(new.exons) catch e { fail Refusal.malformed(e) }
  if model.coding_length() > max_coding_length_per_model { fail Refusal.too_long }

  excerpt = references.fetch_excerpt(edit tx, model, new.reference, new.version)
    else fail Refusal.no_reference

  Checked {
    gene: new.gene,
    transcript,
    reference: new.reference,
    exons: model.exons,
    verdict: verdict.judge(model, excerpt),
  }
}

// It's written by `insert` and not by a statement, so that a claim can name each of its columns.
data NewModel is Row {
  id: Int,
  annotator_id: Text,
  gene: Text,
  transcript: Text?,
  reference: Text,
  version: Int,
  exons: AsText<List<Exon>>,
  status: Status,
  rejection: AsText<Rejection>?,
}

spec fn is_row_of(row: NewModel, member: Member, model: Checked) -> Bool {
  row.annotator_id == member.account().id
    and row.gene == model.gene
    and row.transcript == model.transcript
    and row.reference == model.reference
    and row.version == model.verdict.version
    and row.exons.value == model.exons
    and row.status == model.verdict.status
    and row.rejection?.value == model.verdict.rejection
}

fn new_row(id: Int, member: Member, model: Checked) -> NewModel {
  NewModel {
    id,
    annotator_id: member.account().id,
    gene: model.gene,
    transcript: model.transcript,
    reference: model.reference,
    version: model.verdict.version,
    exons: AsText(model.exons),
    status: model.verdict.status,
    rejection: model.verdict.rejection.map(why => AsText(why)),
  }
}

// Returns the new model's id. A rejected model is saved too, so that curators can find it.
pub fn save(member: Member, edit tx: Tx, model: Checked) -> Int {
  // **The row is what was checked, with its verdict.**
  claim before db.Tx.insert<access.Models, sql.OneOwner, NewModel>(_, _, row) {
    is_row_of(row, member, model)
  }

  // **A removal can't come between this and the commit.**
  claim if succeeds { access.hold_seat(_, member) returned _ }

  id = db_group.next_id(edit tx, "model (id)")
  tx.insert(access.own_models(member), new_row(id, member, model))

  // This comes last, since the insert may have to wait for a withdrawal.
  _ = access.hold_seat(edit tx, member)
  id
}

// Like `save`, in a few round trips for thousands. Their ids are in ascending order.
pub fn save_all(member: Member, edit tx: Tx, models: [Checked]) -> List<Int> {
  // **Each row is what was checked, with its own verdict.**
  claim before db.Tx.insert_all<access.Models, sql.OneOwner, NewModel>(_, _, items, _) {
    items.size == models.size and every i, row in items { is_row_of(row, member, models[i]) }
  }

  // **A removal can't come between this and the commit.**
  claim if succeeds { access.hold_seat(_, member) returned _ }

  ids = tx.execute_all<Int>("select nextval('model_id_seq') from generate_series(1, {models.size})")
  rows = List.filled_by(models.size, i => new_row(ids[i], member, models[i]))
  held = access.hold_seat(edit tx, member)
  _ = tx.insert_all(access.own_models(held), rows)
  ids
}

fn submit(member: Member, edit tx: Tx, new: Submission) -> http.Noted<db.NoNote, Int> {
  // **The row is what was submitted.**
  claim before db.Tx.insert<access.Models, sql.OneOwner, NewModel>(_, _, row) {
    row.annotator_id == member.account().id
      and row.gene == new.gene
      and row.transcript is none
      and row.reference == new.reference
      and row.version == new.version
      and is_permutation(row.exons.value, new.exons)
  }

  // **Its verdict is on those exons, against the version that it names.**
  claim before db.Tx.insert<access.Models, sql.OneOwner, NewModel>(_, _, row) {
    any references.fetch_excerpt(_, model, name, version) returned some(excerpt) {
      judged = verdict.judge(model, excerpt)
      model.exons == row.exons.value
        and name == row.reference
        and version == row.version
        and row.status == judged.status
        and row.rejection?.value == judged.rejection
    }
  }

  claim if succeeds {
    any db.Tx.insert<access.Models, sql.OneOwner, NewModel>(_, _, row) returned _ {
      row.id == result.reply
    }
  }

  checked = check(edit tx, new, transcript: none) catch Refusal(refusal) {
    fail error.bad_request(refusal.reason(), refusal.code())
  }

  http.Noted { note: (), reply: save(member, edit tx, checked) }
}

// All of a model but its exons.
pub data Summary is Row {
  id: Int,
  project: Text,
  gene: Text,
  transcript: Text?,
  annotator_id: Text = "",
  annotator: Text,
  submitted_at: Moment,
  reference: Text,
  version: Int,
  status: Status,
  rejection: AsText<Rejection>?,
  recheck: AsText<Verdict>?,
}

pub Summary is Json { skip annotator_id }

// Whoever is in a model's project may see it, if they curate there or it's their own.
pub spec fn may_see(who: Str, memberships: [Membership], model: Summary) -> Bool {
  any held in memberships {
    held.who == who
      and held.project == model.project
      and (held.role is :curator or model.annotator_id == who)
  }
}

// No proof sees which rows a statement returns. So those that are about to be shown are compared
// with the caller's memberships in the same snapshot, and a slip in a query is a 500 and not a
// leak.
pub fn confirm_visible(edit tx: Tx, me: auth.Owner, found: [Summary]) {
  claim if succeeds {
    any access.memberships_among(_, _, _) returned memberships {
      every model in found { may_see(me.id, memberships, model) }
    }
  }

  memberships = access.memberships_among(edit tx, me, found.map(model => model.project))
  for model in found {
    is_allowed = memberships.any(
      held => held.who == me.id
        and held.project == model.project
        and (held.role is :curator or model.annotator_id == me.id)
    )
    if not is_allowed {
      fail error.other("found model {model.id} for someone who may not see it")
    }
  }
}

data Model is Json { summary: Flat<Summary>, exons: List<Exon> }
data ModelRow is Row { summary: Summary, exons: AsText<List<Exon>> }

fn find(edit tx: Tx, me: auth.Owner, id: Int) -> Model? {
  found = try tx.one<ModelRow>("""
    select model.*, account.name as annotator
    from {access.visible_models(me)} join {access.names()} account on account.id = model.annotator_id
    where model.id = {id}
    """)
  Model { summary: Flat(found.summary), exons: found.exons.value }
}

// The library reads this after the commit, without checking the sign-in again. So it leaves out the
// one part of a model that can be saved later.
fn show_submitted(member: Member, edit tx: Tx, id: Int) -> Created<Model>? {
  var model = try find(edit tx, member.account(), id)
  model.summary.value.recheck = none
  Created(model)
}

fn show(caller: SignedIn<Text>, request: Request, id: Int) -> Model {
  claim if succeeds {
    any access.memberships_among(_, _, _) returned memberships {
      may_see(caller.owner().id, memberships, result.summary.value)
    }
  }

  sessions.snapshot(caller, request, tx => {
    model = error.found(find(edit tx, caller.owner(), id))
    confirm_visible(edit tx, caller.owner(), [model.summary.value])
    model
  })
}
