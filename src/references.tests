import server/scenarios
import server/test_db
import ./calls { publish }
import ./scenes { with_server }
import ./transcript { Exon, Strand }

with scenarios, db.Db = test_db.of_scene()

table Letter | spelling: Str {
  a          | "A"
  c          | "c"
  g          | "G"
  t          | "t"
  r          | "R"
  n          | "n"
}

type Letters = List<Letter> where 1 <= it.size <= 40
type Gap = Int where 0 <= it <= 5
type Spans = List<(Gap, Gap)> where 1 <= it.size <= 6

// Each span is the bases before an exon, and those in it after its first.
fn spaced_exons(spans: Spans, strand: Strand) -> List<Exon> {
  var exons = List<Exon>(), end = 0
  for (intron, more) in spans {
    start = end + intron + 1
    end = start + more
    exons.push(Exon { start, end, strand, phase: 0 })
  }

  exons
}

// This is what the proofs assume of the database.
test "an excerpt is cut from the version that's named" (
  letters: Letters,
  models: List<(Spans, Strand)>,
) {
  with_server(() => {
    fasta = letters.map(letter => letter.spelling).join("")
    publish("chr1", 2, fasta)
    publish("chr1", 1, "YYY", "?older=true")
    for (name, version) in [("chr1", 3), ("chr2", 2)] { publish(name, version, "YYY") }

    whole = fasta.bytes.upper_ascii()
    for (spans, strand) in models {
      exons = spaced_exons(spans, strand)
      bases = exons.flat_map(
        exon => copy whole[min(exon.start - 1, whole.size)..min(exon.end, whole.size)]
      )
      expect db.snapshot(tx => fetch_excerpt(edit tx, Transcript(exons), "chr1", 2))
        == Excerpt { name: "chr1", version: 2, length: whole.size, bases }
    }
  })
}
