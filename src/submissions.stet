// The routes that submit one model, and read one back.
import error
import format { Flat }
import json { AsText, Json }
import sql { Row }
import server/auth
import server/db { Tx }
import server/http { Created, Request, SignedIn }
import server/verbs { Verbs }
import ./access { Member }
import ./models { Refusal, Submission }
import ./references
import ./saving { NewModel }
import ./sessions
import ./transcript { Exon }
import ./verdict
import ./visibility { Summary, confirm_visible, may_see }

pub fn add_routes(edit router: http.Router<Text>) {
  router.with(http.Options { max_body: 1 << 20 }, group => {
    group.change_then("POST /projects/:project/models", submit, show_submitted)
  })

  router.read("GET /models/:id", show)
}

fn submit(member: Member, edit tx: Tx, new: Submission) -> http.Noted<db.NoNote, Int> {
  // **The row is what was submitted.**
  claim before db.Tx.insert<access.Models, sql.OneOwner, NewModel>(_, _, row) {
    row.annotator_id == member.account().id
      and row.gene == new.gene
      and row.transcript is none
      and row.reference == new.reference
      and row.version == new.version
      and is_permutation(row.exons.value, new.exons)
  }

  // **Its verdict is on those exons, against the version that it names.**
  claim before db.Tx.insert<access.Models, sql.OneOwner, NewModel>(_, _, row) {
    any references.fetch_excerpt(_, model, name, version) returned some(excerpt) {
      judged = verdict.judge(model, excerpt)
      model.exons == row.exons.value
        and name == row.reference
        and version == row.version
        and row.status == judged.status
        and row.rejection?.value == judged.rejection
    }
  }

  claim if succeeds {
    any db.Tx.insert<access.Models, sql.OneOwner, NewModel>(_, _, row) returned _ {
      row.id == result.reply
    }
  }

  checked = models.check(edit tx, new, transcript: none) catch Refusal(refusal) {
    fail error.bad_request(refusal.reason(), refusal.code())
  }

  http.Noted { note: (), reply: saving.save(member, edit tx, checked) }
}

data Model is Json { summary: Flat<Summary>, exons: List<Exon> }
data ModelRow is Row { summary: Summary, exons: AsText<List<Exon>> }

fn find(edit tx: Tx, me: auth.Owner, id: Int) -> Model? {
  found = try tx.one<ModelRow>("""
    select model.*, account.name as annotator
    from {access.visible_models(me)} join {access.names()} account on account.id = model.annotator_id
    where model.id = {id}
    """)
  Model { summary: Flat(found.summary), exons: found.exons.value }
}

// The library reads this after the commit, without checking the sign-in again. So it leaves out the
// one part of a model that can be saved later.
fn show_submitted(member: Member, edit tx: Tx, id: Int) -> Created<Model>? {
  var model = try find(edit tx, member.account(), id)
  model.summary.value.recheck = none
  Created(model)
}

fn show(caller: SignedIn<Text>, request: Request, id: Int) -> Model {
  claim if succeeds {
    any access.memberships_among(_, _, _) returned memberships {
      may_see(caller.owner().id, memberships, result.summary.value)
    }
  }

  sessions.snapshot(caller, request, tx => {
    model = error.found(find(edit tx, caller.owner(), id))
    confirm_visible(edit tx, caller.owner(), [model.summary.value])
    model
  })
}
