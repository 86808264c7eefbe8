// The routes for references. The admin uploads and withdraws versions, and anyone who is signed in
// lists them.
import error
import json { Json }
import sql { Row }
import server/db { Page }
import server/http { Created, Request, SignedIn, Staff }
import server/owned
import server/verbs { Verbs }
import ./access
import ./dna
import ./rechecks
import ./references { ReferenceName, Version }
import ./sessions
import ./turns

// The longest human chromosome has 249 million, and one statement can send at most 256 MB.
const max_bases = 256_000_000

const upload_limits = http.Options {
  max_body: 270_000_000,  // It has room for a header, and for CR LF after every 50 bases.
  memory: 2 << 30,
  cpu: 5s,
  time_limit: 10m,
}

// A withdrawal may have to remove a recheck from every model on its reference.
const withdrawal_limits = http.Options { time_limit: 10m }

pub fn add_routes(edit router: http.Router<Text>) {
  // **Only the admin uploads or withdraws.**
  claim before http.Router.adds(_, route, _) { route.entry is :staff or not route.writes }

  router.read("GET /references", list_versions)
  router.with(upload_limits, group => group.write("PUT /references/:name/:version", add_version))
  router.with(withdrawal_limits, group => {
    group.write("DELETE /references/:name/:version", withdraw)
  })
}

data Listing is Json, Row { name: Text, version: Int, length: Int, md5: Text }

fn list_versions(
  caller: SignedIn<Text>,
  request: Request,
  paging: owned.Wanted<100>,
) -> Page<Listing> {
  sessions.snapshot(caller, request, tx => {
    tx.page<Listing>(access.references(), "name, version", paging.page())
  })
}

fn read_bases(fasta: [u8]) -> List<u8> {
  bases = dna.read_fasta(fasta) catch e {
    fail match e {
      :no_bases => error.bad_request("The sequence has no bases.")
      :not_a_base(line) => error.bad_request("Line {line} has something that isn't a base.")
      :second_sequence(line) => error.bad_request("Line {line} begins a second sequence.")
    }
  }

  if bases.size > max_bases {
    fail error.new(413, "A sequence may have at most {max_bases} bases.")
  }

  bases
}

// Only "true" counts. A Bool would also take "1", "on" and "yes".
data UploadOptions is http.Query { older: Text = "" }

fn add_version(
  admin: Staff<Text>,
  request: Request,
  name: ReferenceName,
  version: Version,
  options: UploadOptions,
  fasta: http.Body,
) -> Created<Listing> {
  bases = request.compute(() => Frozen.of(read_bases(fasta.bytes)))

  // If these were serializable, uploads of different references would conflict, and be sent again.
  db.read_committed(tx => {
    added = tx.execute_one<Listing>("""
      insert into {access.editable_references(admin)} (name, version, bases)
      values ({name}, {version}, {bases[..]})
      on conflict (name, version) do nothing returning name, version, length, md5
      """)
      else fail error.conflict("That version exists already.", code: "version_exists")

    // No other upload of it can commit from here on, so the newest stays the newest.
    turns.take_upload_turn(edit tx, name)
    newest = references.newest_version(edit tx, name)
    if version < newest and options.older != "true" {
      fail error.conflict(
        "The highest version is {newest}. To add a lower one, send ?older=true.",
        code: "not_newest",
      )
    }

    Created(added)
  })
}

fn withdraw(admin: Staff<Text>, name: ReferenceName, version: Version) {
  // The delete waits for whoever holds the version. At this level, `forget` sees what they saved.
  db.read_committed(tx => {
    tx.must_change(
      "delete from {access.editable_references(admin)} where name = {name} and version = {version}"
    )
    rechecks.forget(edit tx, name, version)
  }) catch error.Error { cause: :foreign_key(_), .. } {
    // Another file could take its number, and that model's verdict would be about other bases.
    fail error.conflict("A model names that version, so it has to stay.", code: "version_in_use")
  }
}
