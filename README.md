# Gene Model Checker

This is an HTTP service for genome annotation teams, which keeps its data in Postgres. It checks the
reading frame of each gene model, because a model whose exons' phases don't line up gives a garbled
protein.

An annotator submits a model's exons, and names a version of a reference sequence. The model is
accepted, or rejected with the exon where its frame first breaks. A whole GFF3 file of models can be
imported at once. When a reference gets a new version, its models are rechecked that night. Curators
search their projects' models.

## Checking a first model
Start the server from this folder. With no `DATABASE_URL`, Stet starts a database for it to try.

    ADMIN_NAME=admin ADMIN_PASSWORD='choose a long one' stet run

Run the other examples in a second shell, in order. They need Python 3 and curl 7.82 or later. First
sign in as the admin:

    url=http://127.0.0.1:8080
    field() { python3 -c "import json, sys; print(json.load(sys.stdin)['$1'])"; }
    token=$(curl -s $url/sessions --json '{"name": "admin", "password": "choose a long one"}' | field token)
    api() { curl -s -H "Authorization: Bearer $token" "$@"; }

Then upload a reference, start a project, submit a model and search for it:

    printf '>chr1\nggATGCgtagCCTAAgg\n' | api -X PUT $url/references/chr1/1 --data-binary @-
    project=$(api $url/projects --json '{"name": "Wheat"}' | field id)
    api $url/projects/$project/models --json '{
      "gene": "Ppd1", "reference": "chr1", "version": 1,
      "exons": [{"start": 3, "end": 6, "strand": "+", "phase": 0},
                {"start": 11, "end": 15, "strand": "+", "phase": 2}]}'
    api "$url/models?error=wrong_phase"

That model is saved with the `status` "rejected". Its `rejection` has the `kind` "wrong_phase", the
`exon` 2 with its `start` and `end`, and this `message`:

> Exon 2 declares phase 2, but the coding length before it is 4, which gives phase 1.

Coordinates count from 1 on the forward strand, and include both ends. Exons may be listed in any
order, and are numbered from 1 along their strand. The kinds of error are `wrong_phase`,
`early_stop`, `partial_codon` and `outside_reference`. A model's `status` is always about the version
that it names. Its `recheck`, once it has one, has the `version`, `status` and `rejection` of its
latest check against a newer version.

## Routes
| Route | Who | What |
|-|-|-|
| `POST /invitations` | The admin | Takes a `name`, and returns a `code` to hand over |
| `POST /invitations/accept` | Anyone | Takes the `code` and a new `password` |
| `POST /sessions` | Anyone | Takes a `name` and `password`, and returns a bearer `token` |
| `GET /sessions` | Signed in | Lists the caller's sign-ins |
| `DELETE /sessions/others` | Signed in | Ends all of them but this one |
| `DELETE /sessions/current` | Signed in | Signs out |
| `PUT /password` | Signed in | Takes the `old_password` and a new `password`, and returns a new `token` |
| `PUT /references/:name/:version` | The admin | Adds a version, from one FASTA sequence |
| `DELETE /references/:name/:version` | The admin | Withdraws a version that no model names |
| `GET /references` | Signed in | Lists the versions, with their lengths and MD5s |
| `POST /projects` | Signed in | Takes a `name`, and makes the caller its first curator |
| `GET /projects` | Signed in | Lists the caller's projects |
| `GET /projects/:project/members` | A member | Lists names and roles |
| `PUT /projects/:project/members/:name` | A curator | Gives someone the `role` "annotator" or "curator" |
| `DELETE /projects/:project/members/:name` | A curator | Removes them |
| `POST /projects/:project/models` | A member | Checks and saves a model. It honors an `Idempotency-Key` |
| `POST /projects/:project/imports` | A member | Checks and saves a GFF3 file's models. It takes `version` and `dry_run` |
| `GET /models/:id` | Its annotator or a curator | Returns it, with its exons |
| `GET /models` | Signed in | Searches by `gene`, `transcript`, `annotator`, `status`, `error`, `project`, `recheck_status` and `recheck_error`, newest first |
| `GET /healthz` | Anyone | Says whether this copy is serving. It doesn't ask the database |

**Whoever holds an invitation's code can become that person.** That includes the admin, who can get
a new code for anyone who hasn't accepted. Giving such a person a role gets 409 `not_accepted`. The
service can't tell who used a code, so wait to hear from someone that they're in before you add them.

A search takes only its eight filters, `after` and `limit`, spelled exactly. Any other parameter gets
400, even if it's empty, and the reply's `field` names the first. An empty filter counts as not given.

A search by `annotator`, giving a role and removing a member find the account that sign-in would,
so "CY" is cy, but "Ea" isn't Éa. Replies have the account's own spelling. A `gene` or a
`transcript` has to match exactly, since `dl` and `Dl` are different genes.

Lists, apart from that of sign-ins, come in pages of up to 100. Pass a page's `next` as `after`.

## Versions, and correcting an upload
A reference's highest version is its newest. Uploading a lower one gets 409 `not_newest`, with the
highest in its message. To add an old assembly on purpose, send `?older=true`. Models can name it,
but none is rechecked against it. A version that exists gets 409 `version_exists` either way.

If you mistyped a version or sent the wrong file, withdraw it, and upload the right one. Here version
2 is first sent as 20:

    update() { printf '>chr1\nggATGTgtagAATAAgg\n'; }
    update | api -X PUT $url/references/chr1/20 --data-binary @-
    api -X DELETE $url/references/chr1/20
    update | api -X PUT $url/references/chr1/2 --data-binary @-

The name has to match exactly, and the version needn't be the highest. After the 204, it isn't listed,
no model can name it, and its number is free. The highest version that's left is the newest, so a
correction below that needs `?older=true`. A version that isn't there gets 404.

Rechecks against the withdrawn version go with it, which takes about 25 s for a million models. They're
rechecked the next night, if there's a newer version than their own.

**Do it before anyone uses the upload.** Once a model names a version, even a rejected model,
withdrawing it gets 409 `version_in_use` and changes nothing. Otherwise another file could take its
number, and the model's verdict would be about other bases. Then upload the right file under a higher
number, and tell the annotators to name that one.

## Importing GFF3
Models can't be deleted, so look first with `dry_run=true`. That gives the same reply, but saves
nothing, so new models have no `id`. Leave it out to save them. This file has one model, which is
accepted:

    genes() {
      printf 'chr1\t.\tmRNA\t3\t15\t.\t+\t.\tID=t1;Name=Ppd1\n'
      printf 'chr1\t.\tCDS\t3\t6\t.\t+\t0\tParent=t1\n'
      printf 'chr1\t.\tCDS\t11\t15\t.\t+\t2\tParent=t1\n'
    }
    genes | api "$url/projects/$project/imports?version=1&dry_run=true" --data-binary @-
    genes | api "$url/projects/$project/imports?version=1" --data-binary @-

To send a file of your own, put its name after the `@`. It's read by these rules:

- **Each `CDS` line is an exon,** in the model of each of its parents. That parent's ID is the model's
  `transcript`, and a CDS with no `Parent` goes by its own `ID`. Lines may come in any order. Blank
  lines and comments are skipped, and `##FASTA` ends the reading.
- **The `gene`** is found by following first parents from the transcript to the top. It's that
  feature's `Name`, or its ID if it has no `Name` or no line. Where lines share an ID, the first counts.
- **A transcript's ID has to be its own.** If two or more lines that aren't CDS lines have it, as when
  two runs' files are joined, the file is refused.
- **Column 1 names the reference,** at the `version` that you give. Percent escapes are decoded there
  and in `ID`, `Parent` and `Name`.
- **Phases are converted for you.** GFF3's 1 becomes our 2, and its 2 our 1, and a rejection's message
  speaks of ours. So **a partial gene that starts mid-codon is rejected,** with `wrong_phase` in exon 1.
- **A model is unchanged** if your own latest in this project with that reference and transcript has
  the same gene, version and exons. The reply has that one's `id`, and nothing new is saved.

The reply counts the models that are `accepted`, `rejected` and `unchanged`, so an unchanged one is
counted twice. It lists the `models` in the order in which CDS lines first name them. Each has its
`id`, `gene`, `transcript`, `status` and `unchanged`. A rejected one also has its `rejection`, and the
`line` of the exon that this names. Once saved, they're like any other model, with a `transcript`.

An import saves all of its new models or none. These refusals save nothing:

| Reply | For |
|-|-|
| 400, with a `field` | A missing or bad `version`, a `dry_run` other than `true` or `false`, or any other parameter |
| 400 `bad_gff3`, "Line 7: …" | The first line with the wrong number of columns or a bad escape, or a CDS with bad coordinates, strand or phase, or with neither `Parent` nor `ID` |
| The same, at a model's first CDS line | Failing that, the first model that a submission would refuse, that lies on two references, whose parents loop, or whose transcript's ID is used more than once or isn't 1 to 200 characters. If its version doesn't exist, the code is `no_reference` |
| 400 `bad_gff3` | A file with no CDS |
| 413 | A file over 20 MB, or with more than 5,000 models, 100,000 exons or 20 million coding bases |

The largest file takes about 2 s, or 25 s if the database is 4 ms away. Most of that is checking it,
and saving takes about a second. One person's imports take turns to save.

**To stop someone's imports, end that sign-in or remove them from the project.** Either waits for at
most the one import of theirs that's being saved. The rest get 401 or 404, and save nothing.

## Running it for a team
`stet release` builds the server as out/main. Start that with `ADMIN_NAME` and `ADMIN_PASSWORD` as
above, and with `DATABASE_URL` naming an empty database on Postgres 14 or later.

It listens on `HOST` and `PORT` (127.0.0.1:8080), and `HOSTS` lists the names that it answers to.
Rechecks start at 02:00 in the machine's time zone, or in `TZ`. An upload needs about five times its
size in memory, and an import up to about 250 MB. Any number of copies can share the database.

## Limits to know about
### Verdicts
- **A recheck doesn't replace a status.** A model that an update broke is still "accepted", so search
  by `recheck_status` to find it.
- **A phase isn't GFF3's.** It's the coding length before the exon, modulo three. In a submission,
  send 2 where GFF3 has 1, and 1 where it has 2. Only an import converts them.
- **A model needs no start codon or final stop,** so a partial gene can be accepted if it starts
  and ends with a whole codon.
- **Every base of an exon is coding,** so leave out untranslated regions.
- **Only the standard genetic code is known.** A mitochondrial gene or a selenoprotein may be wrongly
  judged.
- **Only a model's first fault is kept,** so a search by `error` misses one that's further on. Leaving
  the reference comes first, even if the frame breaks in an earlier exon.
- **A model over uncertain bases may be accepted,** even if they're all N. A codon is a stop only if
  it would be one whichever bases those are.

### Requests and files
- **Only an import has a dry run.** Other routes ignore `dry_run=true`, and act. A search refuses it,
  as it does any parameter that it doesn't know.
- **A resumed upload is stored as the whole sequence,** so check the `length` and `md5` in the reply.
  They're those of the bases alone, in upper case.
- **A version that a model names can't be withdrawn,** so it stays open to submissions.
- **Only the type `CDS` is read as an exon,** and not `SO:0000316`. An import doesn't warn of such lines.
- **Where a file has only the CDS lines, a reused ID can't be noticed.** All that name one transcript
  are one model, so make the IDs distinct before you join such files.
- **A search that finds little may read every model.** That takes up to a second at 375,000.
- **Models' ids are one sequence,** so a gap shows how many were submitted to other projects.

### Accounts
- **No password is reset, and no account closed.** Give each project two curators, since nobody can
  change its members or search all of it once its only curator is locked out.
- **A role that an invitee already has stays,** and goes to whoever uses their code. If a project has
  such a member, remove them until they've accepted.
- **A sign-in that expires, or gives way to a 21st, doesn't wait for a write that's being saved,** so
  that one can be saved just afterward.
- **Whoever holds a forgotten sign-in can end its owner's others.**
- **A new `ADMIN_NAME` adds an admin, and keeps the old one.** A new `ADMIN_PASSWORD` for the same name
  is ignored, so change that with `PUT /password`.
- **A restored backup has to be marked as a copy, or ended sign-ins come back.** Before you start the
  server on it, run `update st_origin set is_copy = true` in the service's schema. That ends every
  sign-in and invitation. `stet doc SQL-OPERATIONS.backups` says what else comes back.

## What's proved, and what's only tested
`stet prove` checks the proofs, and `stet test --scripts` runs the tests.

### Proved
These hold for any reference and any exons, on either strand:
- A model is accepted exactly when it lies within the reference, every phase is right, its coding
  length is a multiple of three, and it has no in-frame stop before its last codon.
- A rejection names the first exon along the strand that has an error, and its `kind` is that
  error's. If the model leaves the reference, that's the first exon that does.
- Bases are paired, and stops are known, by what each IUPAC code stands for.
- The exons that are checked are the submitted ones, in order along their strand. Putting them in
  order fails only if there are none, if they're on both strands or if two overlap.
- The row that a submission inserts has its gene, reference, version and exons, and the verdict on
  those exons against that version. A recheck's verdict is on its model's exons and reference.
- Converting a GFF3 phase keeps a right one right, and a wrong one wrong.
- An import's dry run adds no model.

No proof sees what Postgres does with a statement. So these, and those below, take on trust that it
stores what it's sent, and returns the right rows. Above all, every verdict relies on
`references.fetch_excerpt` for the reference's length and the bases under the exons. No proof says
that a request succeeds.

### Proved in part
Each of these rules relies on tests as well as on a proof.

| The rule | What's proved | What's only tested |
|-|-|-|
| An imported model gets a submission's verdict. | Its exons are judged as a submission's are. | They're read rightly from the file, your `version` is used, and each model is saved with its own verdict. |
| An import drops no revision. | A model is found unchanged only if a saved one has the same gene, version and exons. | That one is your latest for its reference and transcript. |
| Nothing is saved for a member who has been removed. | Whatever adds a model also calls the function that holds its annotator's membership. | Holding it keeps the model from being saved after their removal. |
| Only the admin uploads or withdraws. | Those routes require the admin's role. | The server knows who has that role. |
| No verdict on a withdrawn file is kept. | Before an import or a recheck saves verdicts, it confirms that a list of uploads is still stored. | Those are the uploads that it used, and they stay until it has saved. A submission that's under way is checked again, or waited for. |
| An upload's bases are read faithfully. | Every letter that isn't on a header line is kept, in order, as an upper-case IUPAC code. A line may end with LF, CR or both. | A second sequence is refused. |

### Checked as the server runs
- Each model that a search or `GET /models/:id` returns is in a project that the caller belongs to,
  and is their own unless they curate there. On every call, the query's rows are compared with the
  caller's memberships, and the reply is a 500 if one doesn't fit. It's proved that neither route can
  skip that.
- On every call, the bases that were fetched are from a row with the name and version that were asked
  for.
- At each write, the database checks that a version of a reference is never updated, that a version
  which a model names isn't withdrawn, that an accepted model has no rejection, that a project has a
  curator, and that whoever is given a role has accepted their invitation.

### Checked in the source
The compiler and `stet test` see to these:
- No statement changes a model's transcript, exons, version or status.
- Only an upload, a withdrawal and the code that locks a version are able to change references.
- Only the code that submits, imports, shows and searches models reaches a caller's models, and it
  can only add one that has been checked.
- Only the code for rechecks, which a withdrawal also uses, reaches every project's models.

### Only tested
- A reference is stored, and its bases are fetched, without change. Generated excerpts are compared
  with plain slices. A script compares the built server's verdicts with a plain version's, on the
  largest reference and models, with lower case and uncertain bases.
- An upload without `older=true` is stored only as the newest, even when uploads race on two copies.
- A withdrawal removes just its version and the rechecks against it, both or neither through crashes,
  and a refused one changes nothing. Generated uploads, withdrawals, submissions and nights are
  compared with a plain list.
- Locking a version changes no reference, and the code for rechecks adds and deletes no model.
- Valid uploads and submissions succeed, a rejection is worded rightly, and a saved verdict is shown.
- GFF3 is read by the rules above, and an import's refusals and reply are as described. Generated
  files are compared with a plain version's models, and a script compares what's imported with the
  same models submitted alone.
- Two transcript lines with one ID never become one model, in generated files.
- An import saves all of its models or none through crashes. A file that's sent twice is saved once,
  even at the same time on two copies.
- The server knows who is calling, and reads their memberships rightly.
- A search finds all that it should, and every route keeps projects apart. No reply depends on what's
  in a model that the caller may not see, though ids show how many there are, and a refused
  withdrawal tells the admin that some model names that version.
- A search or an import uses or refuses each parameter that has a value.
- A person's name finds the same account in each route as at sign-in.
- Every model is rechecked against the newest version and has that verdict saved, even through
  crashes, and with two copies of the server at work.
- Once a sign-in has been ended or a member removed, they're refused on every copy, and nothing more
  of theirs is saved.
- An ended sign-in is shown nothing newer. Each route is sent a request that outlasts its sign-in.
- Ending a sign-in, changing a password and changing a member take under 10 s, against generated
  imports on two copies. slow/busy_imports.py times endings and removals on the built server, with the
  largest files.
- Most requests don't wait for rechecks, imports or another project's changes of members. An import
  may wait for other imports, and a withdrawal waits for verdicts that are being saved on its version.

## Reading the code
No two modules in src/ import each other. Each imports only those before it in this list:
1. `dna`, `transcript`, `splice`, `frame` and `verdict` judge a model, and need no database.
2. `database` has the tables, `turns` says who waits for whom, `access` says who may reach which rows,
   and `sessions` signs people in and out.
3. `references` reads sequences, `models` checks a model against one, `saving` saves it, and
   `visibility` says who may see it.
4. `gff3` and `drafts` read an import's file, and `parameters` refuses a misspelled parameter.
5. `rechecks` does the night's work. `people`, `projects`, `uploads`, `submissions`, `imports` and
   `search` have the other routes, and `main` starts the server.

Each module's tests are beside it, and src/scenes.tests says where to find the helpers that they share.
