// Importing a GFF3 file. Its models are checked in one snapshot, each by the same function as a
// submission. A later transaction compares them with what's saved, and saves the new ones together.
import error
import json { AsText, Json }
import sql { Row }
import tasks
import server/db { Tx }
import server/http { Later, Request }
import server/verbs { Verbs }
import ./access { Member }
import ./drafts { Draft, Reading }
import ./gff3
import ./models { Checked, Refusal, Submission }
import ./parameters
import ./references { Upload, Version }
import ./saving
import ./sessions
import ./transcript { Exon }
import ./turns
import ./verdict { Rejection, Status }

const limits = http.Options { max_body: 20_000_000, memory: 1 << 30, cpu: 5s, time_limit: 10m }

// How long an import that can't be saved yet waits to try again.
const pause = 50ms

pub fn add_routes(edit router: http.Router<Text>) {
  router.with(limits, group => group.write("POST /projects/:project/imports", import_file))
}

// ## Reading and checking

fn refuse_at(line: Int, reason: error.Sentence, code: error.Sentence = "bad_gff3") -> error.Error {
  error.bad_request("Line {line}: {reason}", code)
}

fn read_file(file: [u8]) -> Reading {
  drafts.read(file) catch e {
    fail match e {
      gff3.Unreadable(bad) => refuse_at(bad.line, "{bad.problem.words}")
      drafts.BadFile(:no_cds) => error.bad_request("The file has no CDS.", code: "bad_gff3")
      drafts.BadFile(:too_large) => error.new(
        413,
        "A file may have at most {drafts.max_models_per_file} models, {drafts.max_exons_per_file} exons and {drafts.max_coding_length_per_file} coding bases.",
      )
    }
  }
}

// If it's rejected, `line` is that of the exon which its rejection names.
data Candidate { checked: Checked, line: Int? }

fn Candidate.transcript(self) -> Text {
  @checked.transcript else panic("an imported model has a transcript")
}

fn line_of(draft: Draft, rejection: Rejection) -> Int {
  at = draft.exons.find_where(exon => exon.start == rejection.start)
  draft.lines[at else panic("a rejection names one of its model's exons")]
}

fn check_draft(edit tx: Tx, draft: Draft, version: Version) -> Candidate {
  // **The verdict is a submission's,** on the draft's exons against that version of its reference.
  claim if succeeds {
    any references.fetch_excerpt(_, model, name, fetched) returned some(excerpt) {
      is_permutation(model.exons, draft.exons)
        and name == draft.reference
        and fetched == version
        and result.checked.exons == model.exons
        and result.checked.verdict == verdict.judge(model, excerpt)
    }
  }

  // The draft isn't kept, so the reply takes its names from what was checked.
  claim if succeeds {
    result.checked.gene == draft.gene and result.checked.transcript == draft.transcript
  }

  new = Submission { gene: draft.gene, reference: draft.reference, version, exons: draft.exons }
  checked = models.check(edit tx, new, draft.transcript) catch Refusal(refusal) {
    fail refuse_at(draft.lines[0], refusal.reason(), refusal.code(otherwise: "bad_gff3"))
  }

  Candidate { checked, line: checked.verdict.rejection.map(why => line_of(draft, why)) }
}

data CheckedFile { candidates: List<Candidate>, against: List<Upload> }

fn check_all(member: Member, request: Request, reading: Reading, version: Version) -> CheckedFile {
  sessions.snapshot(member.caller, request, tx => {
    candidates = reading.drafts.map(draft => check_draft(edit tx, draft, version))
    if reading.flawed is some(model) { fail refuse_at(model.line, "{model.flaw.words}") }

    names = candidates.map(new => new.checked.reference)
    CheckedFile { candidates, against: references.find_uploads(edit tx, names, version) }
  })
}

// ## Comparing with what's saved

data Earlier is Row { place: Int, id: Int, gene: Text, version: Int, exons: AsText<List<Exon>> }

// Returns the caller's latest model for each candidate's reference and transcript, with the
// candidate's `place`. One with another number of exons is left out, so that no more are fetched
// than the file has.
fn find_latest(member: Member, edit tx: Tx, candidates: [Candidate]) -> List<Earlier> {
  transcripts = candidates.map(new => new.transcript())
  names = candidates.map(new => new.checked.reference)
  sizes = candidates.map(new => Int(new.checked.exons.size))
  tx.all<Earlier>("""
    select new.number - 1 as place, latest.*
    from unnest({transcripts}::text[], {names}::text[], {sizes}::bigint[])
      with ordinality as new (transcript, reference, size, number)
    cross join lateral (
      select id, gene, version, exons from {access.own_earlier_models(member)}
      where model.transcript = new.transcript and model.reference = new.reference
      order by id desc limit 1) latest
    where jsonb_array_length(latest.exons) = new.size
    """)
}

// Returns, for each, the id of the saved model that stands for it, if any does.
pub fn find_unchanged(member: Member, edit tx: Tx, candidates: [Candidate]) -> List<Int?> {
  // **No revision is dropped.** Only a model that's the same in every part stands for it.
  claim if succeeds {
    any find_latest(_, _, _) returned found {
      result.size == candidates.size and every i, new in candidates {
        if result[i] is some(id) {
          any saved in found {
            (saved.place, saved.id, saved.gene, saved.version, saved.exons.value)
              == (i, id, new.checked.gene, new.checked.verdict.version, new.checked.exons)
          }
        }
      }
    }
  }

  var ids: List<Int?> = List.filled(candidates.size, none)
  for latest in find_latest(member, edit tx, candidates) {
    new = candidates[latest.place].checked
    is_same = latest.gene == new.gene
      and latest.version == new.verdict.version
      and latest.exons.value == new.exons
    if is_same { ids[latest.place] = latest.id }
  }

  ids
}

// ## The reply

data Outcome is Json {
  id: Int?,
  gene: Text,
  transcript: Text,
  status: Status,
  rejection: Rejection?,
  line: Int?,
  unchanged: Bool,
}

data Report is Json { accepted: Int, rejected: Int, unchanged: Int, models: List<Outcome> }

// Only those that are unchanged have an id yet. They have the same exons on the same version as
// when they were saved, and so the same verdict.
fn outcomes_before_saving(member: Member, edit tx: Tx, candidates: [Candidate]) -> List<Outcome> {
  ids = find_unchanged(member, edit tx, candidates)
  List.filled_by(candidates.size, i => {
    new = candidates[i]
    (id, judged) = (ids[i], new.checked.verdict)
    Outcome {
      id,
      gene: new.checked.gene,
      transcript: new.transcript(),
      status: judged.status,
      rejection: judged.rejection,
      line: new.line,
      unchanged: id is not none,
    }
  })
}

// ## Saving

// With `:upload_gone`, a version that the file was checked against has been withdrawn, or is being.
type Attempt = saved(List<Outcome>) | not_my_turn | upload_gone

// Ending a sign-in waits for each of that person's transactions that has begun. So this waits for
// neither its turn nor a withdrawal, and only an import that's saving is ever in the way.
fn try_to_save(member: Member, edit tx: Tx, checked: CheckedFile) -> Attempt {
  claim before saving.save_all(_, _, _) {
    any references.hold(_, uploads, _) returned true { uploads == checked.against }
  }

  if not turns.try_import_turn(edit tx, member.account().id) { return :not_my_turn }
  if not references.hold(edit tx, checked.against, :skip) { return :upload_gone }

  var outcomes = outcomes_before_saving(member, edit tx, checked.candidates)
  places = List.filled_by(outcomes.size, i => i).filter(i => not outcomes[i].unchanged)
  ids = saving.save_all(member, edit tx, places.map(i => checked.candidates[i].checked))
  for i, place in places { outcomes[place].id = ids[i] }

  :saved(outcomes)
}

// ## The route

// A Bool would also take "1", "on" and "yes", and take an empty value for false.
type YesOrNo = yes | no

YesOrNo is http.Query {
  yes as "true"
  no as "false"
}

data Options is http.Query { version: Version, dry_run: YesOrNo = :no }

fn is_parameter(name: Str) -> Bool { name is "version" | "dry_run" }

fn run(member: Member, request: Request, options: Options, file: [u8]) -> List<Outcome> {
  // **Looking saves nothing.**
  claim if options.dry_run is :yes { saving.save never called and saving.save_all never called }

  reading = request.compute(() => Frozen.of(read_file(file)))
  var checked = check_all(member, request, reading, options.version)
  if options.dry_run is :yes {
    return sessions.snapshot(member.caller, request, tx => {
      outcomes_before_saving(access.admit_again(edit tx, member), edit tx, checked.candidates)
    })
  }

  loop {
    // If these were serializable, large imports would conflict even in different projects.
    match db.read_committed(tx => try_to_save(member, edit tx, checked)) {
      :saved(outcomes) => return outcomes
      :not_my_turn => _ = tasks.sleep(pause)
      :upload_gone => {
        _ = tasks.sleep(pause)
        checked = check_all(member, request, reading, options.version)
      }
    }
  }
}

fn import_file(member: Member, request: Request, given: Later<Options>, file: http.Body) -> Report {
  parameters.refuse_unknown(request, "an import has no such parameter", is_parameter)
  options = given.read()

  outcomes = turns.run_import(() => run(member, request, options, file.bytes))
  Report {
    accepted: outcomes.count(model => model.status is :accepted),
    rejected: outcomes.count(model => model.status is :rejected),
    unchanged: outcomes.count(model => model.unchanged),
    models: outcomes,
  }
}
