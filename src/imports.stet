// Importing a GFF3 file. Each model is checked and saved by the same functions as a submission.
import error
import json { Json }
import server/db { Tx }
import server/http { Later, Request }
import server/verbs { Verbs }
import ./access { Member }
import ./drafts { Draft, Reading }
import ./gff3
import ./models { Checked, Refusal, Submission }
import ./parameters
import ./references { Version }
import ./verdict { Rejection, Status }

const limits = http.Options { max_body: 20_000_000, memory: 1 << 30, cpu: 5s, time_limit: 10m }

pub fn add_routes(edit router: http.Router<Text>) {
  router.with(limits, group => group.write("POST /projects/:project/imports", import_file))
}

// ## Reading and checking

fn refuse_at(line: Int, reason: error.Sentence, code: error.Sentence = "bad_gff3") -> error.Error {
  error.bad_request("Line {line}: {reason}", code)
}

fn read_file(file: [u8]) -> Reading {
  drafts.read(file) catch e {
    fail match e {
      gff3.Unreadable(bad) => refuse_at(bad.line, "{bad.problem.words}")
      drafts.BadFile(:no_cds) => error.bad_request("The file has no CDS.", code: "bad_gff3")
      drafts.BadFile(:too_large) => error.new(
        413,
        "A file may have at most {drafts.max_models} models, {drafts.max_exons} exons and {drafts.max_coding_length} coding bases.",
      )
    }
  }
}

data Candidate { draft: Draft, checked: Checked }

fn check_draft(edit tx: Tx, draft: Draft, version: Version) -> Candidate {
  new = Submission { gene: draft.gene, reference: draft.reference, version, exons: draft.exons }
  checked = models.check(edit tx, new) catch Refusal(refusal) {
    code: error.Sentence = if refusal is :no_reference { "no_reference" } else { "bad_gff3" }
    fail refuse_at(draft.lines[0], refusal.reason(), code)
  }

  Candidate { draft, checked }
}

fn check_all(edit tx: Tx, reading: Reading, version: Version) -> List<Candidate> {
  candidates = reading.drafts.map(draft => check_draft(edit tx, draft, version))
  if reading.flawed is some(model) { fail refuse_at(model.line, "{model.flaw.words}") }
  candidates
}

// ## Saving and replying

data Outcome is Json {
  id: Int,
  gene: Text,
  transcript: Text,
  status: Status,
  rejection: Rejection?,
  line: Int?,
}

data Report is Json { accepted: Int, rejected: Int, models: List<Outcome> }

fn line_of(draft: Draft, rejection: Rejection) -> Int {
  at = draft.exons.find_where(exon => exon.start == rejection.start)
  draft.lines[at else panic("a rejection names one of its model's exons")]
}

fn outcome_of(candidate: Candidate, id: Int) -> Outcome {
  (draft, judged) = (candidate.draft, candidate.checked.verdict)
  Outcome {
    id,
    gene: draft.gene,
    transcript: draft.transcript,
    status: judged.status,
    rejection: judged.rejection,
    line: judged.rejection.map(rejection => line_of(draft, rejection)),
  }
}

fn save_all(member: Member, edit tx: Tx, candidates: [Candidate]) -> List<Outcome> {
  candidates.map(new => {
    outcome_of(new, models.save(member, edit tx, new.checked, new.draft.transcript))
  })
}

data Options is http.Query { version: Version }

fn import_file(member: Member, request: Request, given: Later<Options>, file: http.Body) -> Report {
  parameters.refuse_unknown(request, "an import has no such parameter", name => name == "version")
  options = given.read()
  reading = request.compute(() => Frozen.of(read_file(file.bytes)))

  // A version never changes, so the verdicts still hold when they're saved.
  candidates = db.snapshot(tx => check_all(edit tx, reading, options.version))
  outcomes = db.transaction(tx => save_all(member, edit tx, candidates))

  Report {
    accepted: outcomes.count(model => model.status is :accepted),
    rejected: outcomes.count(model => model.status is :rejected),
    models: outcomes,
  }
}
