// Reference sequences, which every project shares. An update is a new version, and a version never
// changes once it's stored. It can be withdrawn until a model names it, which frees its number.
// uploads.stet has the routes that do those things.
import error
import sql { Row }
import server/db { Tx }
import server/row
import ./access
import ./splice { Excerpt }
import ./transcript { Transcript }

pub type ReferenceName = Text where 1 <= it.char_count() <= 200
pub type Version = Int where it >= 1

// The reference has to exist.
pub fn newest_version(edit tx: Tx, name: Str) -> Int {
  row.required(
    tx.one<Int>(
      "select version from {access.references()} where name = {name} order by version desc limit 1"
    )
  )
}

// Returns none if there's no such version. No proof sees what a statement returns, so this one's
// bases are only tested. The proofs of a verdict assume that they meet `splice.is_cut_from`.
pub fn fetch_excerpt(edit tx: Tx, model: Transcript, name: Str, version: Int) -> Excerpt? {
  claim if succeeds and result is some(excerpt) {
    excerpt.name == name and excerpt.version == version
  }

  starts = model.exons.map(exon => Int(exon.start))
  lengths = model.exons.map(exon => exon.length())
  excerpt = try tx.one<Excerpt>("""
    select name, version, length, coalesce((
      select string_agg(substring(reference.bases from exon.start for exon.size), '' order by exon.start)
      from unnest({starts}::int[], {lengths}::int[]) as exon (start, size)), '') as bases
    from {access.references()} where name = {name} and version = {version}
    """)
  if excerpt.name != name or excerpt.version != version {
    fail error.other("fetched a reference that wasn't asked for")
  }

  excerpt
}

// ## Holding an upload

// Which file a version was. Its name and number aren't enough, since a withdrawal frees them.
pub data Upload is Row { name: Text, version: Int, md5: Text }

// Returns one for each of these references that has that version.
pub fn find_uploads(edit tx: Tx, names: [Text], version: Int) -> List<Upload> {
  tx.all<Upload>("""
    select name, version, md5 from {access.references()}
    where name = any({names}) and version = {version}
    """)
}

// What to do about a version that's being withdrawn.
pub type IfBusy = wait | skip

// Returns what's now stored under these names and numbers, which can't be withdrawn until the
// commit.
fn lock_versions(edit tx: Tx, wanted: [Upload], if_busy: IfBusy) -> List<Upload> {
  (names, versions) = (wanted.map(upload => upload.name), wanted.map(upload => upload.version))
  rows = access.lockable_references()
    .where("(name, version) in (select * from unnest({names}::text[], {versions}::bigint[]))")
  match if_busy {
    :wait => tx.all<Upload>("select name, version, md5 from {rows} for key share")
    :skip => tx.all<Upload>("select name, version, md5 from {rows} for key share skip locked")
  }
}

// Says whether they're all still stored. If so, a withdrawal of one waits for this transaction.
// Call it before saving verdicts that were reached in an earlier one. With `:skip`, one that's
// being withdrawn counts as gone.
pub fn hold(edit tx: Tx, uploads: [Upload], if_busy: IfBusy) -> Bool {
  claim if succeeds and result {
    any lock_versions(_, _, _) returned locked {
      every upload in uploads { locked.has(upload) }
    }
  }

  stored = Set.of(lock_versions(edit tx, uploads, if_busy))
  uploads.all(upload => stored.has(upload))
}
