# Reviews

## 2027-01-07, at 1ea2c6c
Two bugs, both under heavy imports on several copies. I found no wrong verdict, leak or panic.

### Bugs
Both use the largest import: a file of 5,000 models, each with 20 exons of 198 bases, on a reference
of 256 million. The annotator cy keeps four of them going on each copy, all to one project, with new
transcript IDs each time. The copies and Postgres shared four cores, so other machines may need more
copies or fewer.

**1. A curator can't remove a member who keeps importing.**
- Input: two copies. After 8 s, the curator sends `DELETE /projects/:project/members/cy`.
- Right answer: 204, once the imports ahead of it are done, and then 404 for cy. README.md says that
  a change to the members waits for imports. No account can be closed and no model deleted, so this
  is the only way to stop someone, or a runaway script, from filling a project.
- What it did: 503 "it can't be done now" after 30 s, three times in a row. cy was still a member,
  and all 42 imports got 200, which is 210,000 models.
- It needn't be endless. On three copies, one burst of 40 files of 5,000 one-exon models also gave a
  503, and all 40 were saved. On one copy, the removal got 204 after 13 to 15 s.

**2. A sign-in that keeps importing can't be ended.**
- Input: four copies, with the imports under a sign-in that cy left on a lab machine. After 15 s, cy
  sends `DELETE /sessions/others` from another.
- Right answer: 204, and then 401 for the old token. SPEC.md says that annotators can end their
  other sign-ins, and whoever is using one shouldn't be able to prevent that.
- What it did: 503 after 30 s, three times in a row. The old token still got 200, and so did all 51
  imports. On two copies it got 204 after 18 s. No page says that ending a sign-in waits.

### For the owner to decide
I saw each of these, and README.md or NOTES.md allows it.
- **Anyone with an account can make a mistaken upload permanent.** Someone in no project started
  their own, and sent one rejected model on version 20. Withdrawing 20 then got 409 `version_in_use`,
  and uploading 2 got `not_newest`. The admin can't find out whose model it is.
- **A withdrawal that's sent twice can take away the correction.** Withdraw, upload the right file,
  and resend with the same `Idempotency-Key`: that got 204, and the right file was gone.
- **Only an import has a dry run, and the other routes don't say so.** With `?dry_run=true`, a
  withdrawal withdrew, and a submission saved a model that can't be deleted.
- **A withdrawal can hide a broken model until the next night.** One was rejected on its recheck
  against 2, and then rechecked against a mistaken 20. With 20 withdrawn, it was "accepted" with no
  recheck, so `recheck_status=rejected` can't find it.
- **An import can leave out CDS lines without a warning.** In two files joined end to end, everything
  after the first's `##FASTA` was skipped. So was a line whose type was `SO:0000316`, which GFF3 allows
  for a CDS. A space after one line's `Parent=t1` split t1 into two models. Each got 200.

### What I tried, on the built server
- 4,000 generated models, on both strands and over uncertain bases, against a checker of my own: all
  imported, half submitted too, and then rechecked and searched by kind of error.
- Odd names, versions, parameters, FASTA and GFF3, an upload cut short, and 20 MB files made to be slow.
- Strangers, repeated keys, replaced invitations, 23 sign-ins, and bodies that arrive after their
  sign-in has ended.
- One file sent six times at once, and 600 races of a correction with a submission and an import, on
  two copies. Kills during imports and rechecks, and a server that's down at 02:00.
- The largest references and models, 50,000 references updated in one night, and a million models,
  with a withdrawal partway through their rechecks.

## 2027-01-07, at 69d380d
A second review, of what the first left out. Two more bugs, both on one copy, and the first two are
easier to meet than it says. I found no wrong verdict, lost model or panic.

Below, a large import has 5,000 models of five exons. A distant database is one behind a proxy that
makes each round trip take about 3.7 ms.

### Bugs
**3. A sign-in that has been ended can still read, for some seconds.**
- Input: cy's lab sign-in sends the headers of `GET /models` with `Content-Length: 2`, and holds the
  body back. From another sign-in, cy sends `DELETE /sessions/others`, gets 204, and 2 s later imports
  a new model. The lab sign-in then sends its two bytes.
- Right answer: 401. NOTES.md's rule 6 says that nobody can use an ended sign-in, and writes that
  were held back in the same way got 401 `session_ended`.
- What it did: 200, with the model that was saved after the 204. A dry run whose file was held back
  also got 200, with that model's `id` and `unchanged` true, even after a sign-out or a new password.
  With a wait of 3 s or more, both were refused.
- A dry run that's waiting its turn lasts longer, and needs no trick. Behind 24 large imports of
  someone else's, six got 200 with a saved model's `id`, up to 12.7 s after the 204. A real import
  that was waiting got 401, and a removed member's dry run got 404.
- In each case the request had begun before the sign-in ended, and nothing was changed.

**4. Adding members during an import stops the copy for everyone.**
- Input: while one large import is saving in project P, its curator adds 20 people at once, as a
  script would for a class. Then di, who isn't in P, searches, submits to her own project and signs in.
- Right answer: di is answered at once, as she is with the import alone, in under 0.1 s. README.md says
  that most requests don't wait for imports, and hers have nothing to do with P.
- What it did: all three waited 5.5 s, until the import ended. With a distant database they waited
  29.5 s, and the 20 changes got 503. Ten changes did no harm beside one import, but held her up for
  3.7 s beside four. Anyone with an account can start a project and send such requests.

**Bugs 1 and 2 need only one import, if the database is distant.** One large import, on one copy, took
58 s. Meanwhile `DELETE /sessions/others`, signing out the importing sign-in, and removing *another*
member each got 503 after 30 s. The importer's own submission, sent behind those, waited 30 s. A new
password took 38 s, and did end the sign-in. README.md warns only of constant imports.

### For the owner to decide
I saw each of these, and no page rules it out.
- **Whoever has a forgotten sign-in can keep its owner out.** It sent `DELETE /sessions/others` once a
  second. cy signed in ten times, and 2 s later got 401 each time, on ending the others or changing
  the password. A script that acted at once won. The admin has no way to help.
- **Two genes with one ID become one accepted model.** Two GFF3 files were joined end to end, each
  with its own `g1.t1` on chr1, as from two runs of a gene finder. That got 200, with one model of
  Ppd1 that had both genes' exons, and no Vrn1. Likewise, a file that was cut short in its last
  `Parent=t12` gave that exon to t1.
- **Anyone can put you in a project that you can't leave.** di started a second "Wheat", filled it,
  made ann its curator and left. ann's first page of results was all di's, and leaving got 409, so
  she'd have to pass it to someone else. As an annotator, leaving got 403.
- **An admin can't be replaced.** After a restart with a new `ADMIN_NAME`, the old admin still
  uploaded. A new `ADMIN_PASSWORD` is ignored, and the old one still works. README.md says neither.
- **A resumed upload is stored as the whole sequence.** `curl -C 7 -T` sent a file's tail, with a
  `Content-Range`, and got 201. Every coordinate is then shifted, and only the length and MD5 show it.
- **Restoring a backup brings ended sign-ins back.** README.md says nothing of backups, or of the step
  that prevents this (`stet doc SQL-OPERATIONS.backups`).
- **Rechecks are slower when a few references have all the models.** 500,000 on five chromosomes,
  imported one after another, took 500 s, and Postgres read 3 billion rows. 480,000 on 24 took about 2
  minutes. That's well within a night, but most batches read most of the table, so it will grow fast.

### What I tried, on the built server
- Each kind of write, and searches, held back across the end of a sign-in. Removals, role changes and
  new passwords under constant submissions, of up to 5,000 exons.
- Idempotency keys across people, projects and removals. Odd names of people, genes, projects and
  references, paging over them, and one list's `next` given to another.
- A database that's away at 02:00, and again partway through the rechecks. A night whose clocks skip
  02:00, a recheck against the highest possible version, and a dump and restore.
- Searches of 480,000 models, and imports on empty, young and large databases, with stale statistics
  and with `pgbouncer=true`. I had no real pooler.
