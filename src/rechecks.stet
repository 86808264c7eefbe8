// Each night, every model that's behind its reference is checked against the newest version. Being
// behind is a fact about a model's row, so one that a night misses is found on the next.
import json { AsText }
import sql { Row }
import zone { Zone }
import server/db { Tx }
import server/jobs
import server/jobs_sql
import server/row
import ./access
import ./references { Upload }
import ./transcript { Exon, Transcript }
import ./turns
import ./verdict { Verdict }

const hour_of_night = 2
const batch_size = 50

// A job rechecks one batch, and its owner is the reference's name.
data Batches {}
Batches is jobs_sql.Queue<Text> { name = "rechecks" }

pub fn start_each_night(local: Zone) {
  jobs_sql.daily("start rechecks", local, queue_updated, hour: hour_of_night)
}

fn queue_updated(edit tx: Tx) {
  updated = tx.all<Text>("""
    select name
    from (select name, max(version) as version from {access.references()} group by name) newest
    where exists (
      select 1 from {access.models_for_recheck()}
      where model.reference = newest.name and model.checked_version < newest.version)
    """)

  // Even if it has a job already, since that one may have read its last batch before the update.
  for reference in updated { Batches {}.add(edit tx, reference, "") }
}

pub fn run_batches() {
  options = jobs.Options { max_concurrent: turns.recheck_batches_at_once }
  Batches {}.run(:exact, try_batch, save_batch, options)
}

fn try_batch(reference: Text, _: jobs.Job<Text>) -> Batch {
  db.snapshot(tx => check_batch(edit tx, reference))
}

data Behind is Row { id: Int, reference: Text, exons: AsText<List<Exon>> }
data Rechecked { id: Int, verdict: Verdict }
data Batch { against: List<Upload>, models: List<Rechecked> }

fn check_batch(edit tx: Tx, reference: Str) -> Batch {
  newest = references.newest_version(edit tx, reference)
  batch = tx.all<Behind>("""
    select id, reference, exons from {access.models_for_recheck()}
    where reference = {reference} and checked_version < {newest} limit {batch_size}
    """)

  Batch {
    against: references.find_uploads(edit tx, [reference], newest),
    models: batch.map(behind => recheck(edit tx, behind, newest)),
  }
}

fn recheck(edit tx: Tx, behind: Behind, newest: Int) -> Rechecked {
  // **The verdict is on this model's exons, against that version of its own reference.**
  claim if succeeds { result.id == behind.id and result.verdict.version == newest }

  claim if succeeds {
    any references.fetch_excerpt(_, model, name, version) returned some(excerpt) {
      is_permutation(model.exons, behind.exons.value)
        and name == behind.reference
        and version == newest
        and result.verdict == verdict.judge(model, excerpt)
    }
  }

  model = Transcript(behind.exons.value) catch _ { panic("a saved model's exons are valid") }
  excerpt = row.required(references.fetch_excerpt(edit tx, model, behind.reference, newest))
  Rechecked { id: behind.id, verdict: verdict.judge(model, excerpt) }
}

// The next batch's job is saved with this one's verdicts, so a crash loses neither.
fn save_batch(reference: Text, edit tx: Tx, _: Text, batch: Batch) {
  claim before db.Tx.execute(_, _) {
    any references.hold(_, uploads, _) returned true { uploads == batch.against }
  }

  // If its version has been withdrawn since, the batch is checked again.
  if not references.hold(edit tx, batch.against, :wait) {
    return Batches {}.add(edit tx, reference, "")
  }

  for done in batch.models {
    tx.execute("""
      update {access.models_for_recheck()} set recheck = {AsText(done.verdict)}
      where id = {done.id} and checked_version < {done.verdict.version}
      """)
  }

  if batch.models.size == batch_size { Batches {}.add(edit tx, reference, "") }
}

// Removes the rechecks against a version that's being withdrawn. Otherwise their models wouldn't be
// behind any version up to that one, even a new file with its number.
pub fn forget(edit tx: Tx, reference: Str, version: Int) {
  tx.execute("""
    update {access.models_for_recheck()} set recheck = null
    where reference = {reference} and checked_version = {version}
    """)
}
