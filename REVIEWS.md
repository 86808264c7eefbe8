# Reviews

## 2027-01-07, at 1ea2c6c
Two bugs, both under heavy imports on several copies. I found no wrong verdict, leak or panic.

### Bugs
Both use the largest import: a file of 5,000 models, each with 20 exons of 198 bases, on a reference
of 256 million. The annotator cy keeps four of them going on each copy, all to one project, with new
transcript IDs each time. The copies and Postgres shared four cores, so other machines may need more
copies or fewer.

**1. A curator can't remove a member who keeps importing.**
- Input: two copies. After 8 s, the curator sends `DELETE /projects/:project/members/cy`.
- Right answer: 204, once the imports ahead of it are done, and then 404 for cy. README.md says that
  a change to the members waits for imports. No account can be closed and no model deleted, so this
  is the only way to stop someone, or a runaway script, from filling a project.
- What it did: 503 "it can't be done now" after 30 s, three times in a row. cy was still a member,
  and all 42 imports got 200, which is 210,000 models.
- It needn't be endless. On three copies, one burst of 40 files of 5,000 one-exon models also gave a
  503, and all 40 were saved. On one copy, the removal got 204 after 13 to 15 s.

**2. A sign-in that keeps importing can't be ended.**
- Input: four copies, with the imports under a sign-in that cy left on a lab machine. After 15 s, cy
  sends `DELETE /sessions/others` from another.
- Right answer: 204, and then 401 for the old token. SPEC.md says that annotators can end their
  other sign-ins, and whoever is using one shouldn't be able to prevent that.
- What it did: 503 after 30 s, three times in a row. The old token still got 200, and so did all 51
  imports. On two copies it got 204 after 18 s. No page says that ending a sign-in waits.

### For the owner to decide
I saw each of these, and README.md or NOTES.md allows it.
- **Anyone with an account can make a mistaken upload permanent.** Someone in no project started
  their own, and sent one rejected model on version 20. Withdrawing 20 then got 409 `version_in_use`,
  and uploading 2 got `not_newest`. The admin can't find out whose model it is.
- **A withdrawal that's sent twice can take away the correction.** Withdraw, upload the right file,
  and resend with the same `Idempotency-Key`: that got 204, and the right file was gone.
- **Only an import has a dry run, and the other routes don't say so.** With `?dry_run=true`, a
  withdrawal withdrew, and a submission saved a model that can't be deleted.
- **A withdrawal can hide a broken model until the next night.** One was rejected on its recheck
  against 2, and then rechecked against a mistaken 20. With 20 withdrawn, it was "accepted" with no
  recheck, so `recheck_status=rejected` can't find it.
- **An import can leave out CDS lines without a warning.** In two files joined end to end, everything
  after the first's `##FASTA` was skipped. So was a line whose type was `SO:0000316`, which GFF3 allows
  for a CDS. A space after one line's `Parent=t1` split t1 into two models. Each got 200.

### What I tried, on the built server
- 4,000 generated models, on both strands and over uncertain bases, against a checker of my own: all
  imported, half submitted too, and then rechecked and searched by kind of error.
- Odd names, versions, parameters, FASTA and GFF3, an upload cut short, and 20 MB files made to be slow.
- Strangers, repeated keys, replaced invitations, 23 sign-ins, and bodies that arrive after their
  sign-in has ended.
- One file sent six times at once, and 600 races of a correction with a submission and an import, on
  two copies. Kills during imports and rechecks, and a server that's down at 02:00.
- The largest references and models, 50,000 references updated in one night, and a million models,
  with a withdrawal partway through their rechecks.
