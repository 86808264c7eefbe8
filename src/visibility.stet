// What's shown of a saved model, and who may see it. `access.visible_models` has the same rule in
// SQL, and this checks the rows that it finds.
import error
import json { AsText, Json }
import sql { Row }
import server/auth
import server/db { Tx }
import ./access { Membership }
import ./verdict { Rejection, Status, Verdict }

// All of a model but its exons.
pub data Summary is Row {
  id: Int,
  project: Text,
  gene: Text,
  transcript: Text?,
  annotator_id: Text = "",
  annotator: Text,
  submitted_at: Moment,
  reference: Text,
  version: Int,
  status: Status,
  rejection: AsText<Rejection>?,
  recheck: AsText<Verdict>?,
}

pub Summary is Json { skip annotator_id }

// Whoever is in a model's project may see it, if they curate there or it's their own.
pub spec fn may_see(who: Str, memberships: [Membership], model: Summary) -> Bool {
  any held in memberships {
    held.who == who
      and held.project == model.project
      and (held.role is :curator or model.annotator_id == who)
  }
}

// No proof sees which rows a statement returns. So those that are about to be shown are compared
// with the caller's memberships in the same snapshot, and a slip in a query is a 500 and not a
// leak.
pub fn confirm_visible(edit tx: Tx, me: auth.Owner, found: [Summary]) {
  claim if succeeds {
    any access.memberships_among(_, _, _) returned memberships {
      every model in found { may_see(me.id, memberships, model) }
    }
  }

  memberships = access.memberships_among(edit tx, me, found.map(model => model.project))
  for model in found {
    is_allowed = memberships.any(
      held => held.who == me.id
        and held.project == model.project
        and (held.role is :curator or model.annotator_id == me.id)
    )
    if not is_allowed {
      fail error.other("found model {model.id} for someone who may not see it")
    }
  }
}
