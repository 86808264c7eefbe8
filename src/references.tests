import server/scenarios { Reply, TestClient, anonymous }
import server/test_db
import ./main { with_server }
import ./people { joined }
import ./sessions { signed_in }
import ./transcript { Exon, Strand }

with scenarios

pub fn upload(sender: TestClient, name: Str, version: Int, fasta: Str, query: Str = "") -> Reply {
  sender.put("/references/{name}/{version}{query}", fasta, :text)
}

// Returns the names and versions that are stored, in order.
pub fn listed(client: TestClient) -> List<(Text, Int)> {
  reply = client.get("/references")
  List.filled_by(
    reply.int_at("items.size"),
    i => (reply.text_at("items.{i}.name"), reply.int_at("items.{i}.version")),
  )
}

pub fn publish(name: Str, version: Int, bases: Str) {
  expect upload(signed_in("admin"), name, version, ">{name}\n{bases}\n").status() == 201
}

test "the admin adds versions, which anyone who is signed in can list" {
  with_server(() => {
    ann = joined("ann")
    expect upload(ann, "chr1", 1, "ACGT").status() == 403
    publish("chr1", 2, "ac\ngt")
    publish("chr1", 1, "ACG")
    expect anonymous().get("/references").status() == 401
    expect ann.get("/references").json_at("items.1")
      == `{"name":"chr1","version":2,"length":4,"md5":"f1f8f4bf413b16ad135722aa4591043e"}`
  })
}

test "a bad sequence is refused, with its line" {
  with_server(() => {
    admin = signed_in("admin")
    refused = upload(admin, "chr1", 1, ">chr1\nACGT\nAC-T")
    expect refused.status() == 400 and refused.contains("Line 3")
    expect admin.get("/references").int_at("items.size") == 0
  })
}

type LineWidth = Int where it >= 50

test "the longest sequence fits in an upload, however it's laid out" (width: LineWidth) {
  (header, ending) = (1_000, each("\n", "\r\n"))
  size = header + max_bases + max_bases.ceil_div(width) * ending.size
  expect upload_limits.max_body is some(limit) and size <= limit
}

test "a version never changes" {
  with_server(() => {
    publish("chr1", 1, "ACGT")
    expect upload(signed_in("admin"), "chr1", 1, "TTTTT").status() == 409
    with db.Pool = db.new_pool(), db.Db = test_db.of_scene() {
      expect db.execute("update reference set bases = 'TTTTT'") fails error.Error {
        status: 500,
        ..,
      }
    }

    expect signed_in("admin").get("/references").int_at("items.0.length") == 4
  })
}

table Letter | spelling: Str {
  a          | "A"
  c          | "c"
  g          | "G"
  t          | "t"
  r          | "R"
  n          | "n"
}

type Letters = List<Letter> where 1 <= it.size <= 40
type Gap = Int where 0 <= it <= 5
type Spans = List<(Gap, Gap)> where 1 <= it.size <= 6

// Each span is the bases before an exon, and those in it after its first.
fn spaced_exons(spans: Spans, strand: Strand) -> List<Exon> {
  var exons = List<Exon>(), end = 0
  for (intron, more) in spans {
    start = end + intron + 1
    end = start + more
    exons.push(Exon { start, end, strand, phase: 0 })
  }

  exons
}

// This is what the proofs assume of the database.
test "an excerpt is cut from the version that's named" (
  letters: Letters,
  models: List<(Spans, Strand)>,
) {
  with_server(() => {
    fasta = letters.map(letter => letter.spelling).join("")
    publish("chr1", 2, fasta)
    for (name, version) in [("chr1", 1), ("chr1", 3), ("chr2", 2)] { publish(name, version, "YYY") }

    whole = fasta.bytes.upper_ascii()
    with db.Pool = db.new_pool(), db.Db = test_db.of_scene() {
      for (spans, strand) in models {
        exons = spaced_exons(spans, strand)
        bases = exons.flat_map(
          exon => copy whole[min(exon.start - 1, whole.size)..min(exon.end, whole.size)]
        )
        expect db.snapshot(tx => fetch_excerpt(edit tx, Transcript(exons), "chr1", 2))
          == Excerpt { name: "chr1", version: 2, length: whole.size, bases }
      }
    }
  })
}
