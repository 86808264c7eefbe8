// From a reference's bases to a model's coding sequence. The code only ever has an excerpt, since a
// reference can be a whole chromosome, but the claims are about all of the reference.
import sql { Row }
import ./dna
import ./transcript { Exon, Strand, Transcript }

// What a check needs from a version of a reference. `length` is the whole sequence's. `bases` are
// those under the model's exons, joined as they lie on the forward strand.
pub data Excerpt is Row { name: Text, version: Int, length: Int, bases: List<u8> }

// As in SQL's `substring`, what's past the end is left out.
spec fn under(exon: Exon, reference: [u8]) -> [u8] {
  reference[min(exon.start - 1, reference.size)..min(exon.end, reference.size)]
}

// All that the proofs take on trust from the statement that fetches an excerpt.
pub spec fn is_cut_from(excerpt: Excerpt, model: Transcript, reference: [u8]) -> Bool {
  by_start = if model.exons[0].strand is :forward { model.exons } else { model.exons.reversed() }
  excerpt.length == reference.size
    and excerpt.bases == by_start.flat_map(exon => under(exon, reference))
}

spec fn turned_over(bases: [u8]) -> [u8] { bases.reversed().map(base => dna.complement(base)) }

spec fn along_strand(exon: Exon, reference: [u8]) -> [u8] {
  match exon.strand {
    :forward => under(exon, reference)
    :reverse => turned_over(under(exon, reference))
  }
}

// Each exon in turn, read in its own direction.
pub spec fn coding_sequence(exons: [Exon], reference: [u8]) -> [u8] {
  exons.flat_map(exon => along_strand(exon, reference))
}

// Joining the exons on the forward strand and then turning all of that over is the same as turning
// each one over.
proof fn joins_along_strand(exons: [Exon], strand: Strand, reference: [u8]) {
  require every exon in exons { exon.strand == strand }
  claim coding_sequence(exons, reference) == match strand {
    :forward => exons.flat_map(exon => under(exon, reference))
    :reverse => turned_over(exons.reversed().flat_map(exon => under(exon, reference)))
  }

  last = exons.last() else return
  earlier = exons[..exons.size - 1]
  joins_along_strand(earlier, strand, reference)
  prove exons.reversed() == [last] + earlier.reversed()
  flat_map_join([last], earlier.reversed(), exon => under(exon, reference))
  spec lowest = under(last, reference)
  spec rest = earlier.reversed().flat_map(exon => under(exon, reference))
  prove turned_over(lowest + rest) == turned_over(rest) + turned_over(lowest)
}

pub fn coding_bases(model: Transcript, excerpt: Excerpt) -> List<u8> {
  // **The bases that are judged are the reference's,** on either strand.
  claim every reference: List<u8> {
    if is_cut_from(excerpt, model, reference) { result == coding_sequence(model.exons, reference) }
  } by {
    joins_along_strand(model.exons, model.exons[0].strand, reference)
  }

  match model.strand() {
    :forward => excerpt.bases
    :reverse => dna.reverse_complement(excerpt.bases)
  }
}
