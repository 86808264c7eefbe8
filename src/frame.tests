// Each exon is its declared phase and its bases.
fn judge(pieces: [(transcript.Phase, Str)]) -> Break? {
  exons =
    pieces.map(((phase, bases)) => Exon { start: 1, end: bases.size, strand: :forward, phase })
  first_break(exons, pieces.map(piece => piece.1).join("").bytes)
}

fn at(exon: Int, fault: Fault) -> Break? { Break { exon, fault } }

test "a phase is the length of the exons before it, modulo three" {
  expect judge([(0, "ATGC"), (1, "C"), (2, "CAAA"), (0, "TAA")]) is none
  expect judge([(0, "ATGC"), (2, "CCTAA")]) == at(1, :wrong_phase(4))  // GFF3 would write 2.
  expect judge([(1, "ATGTAA")]) == at(0, :wrong_phase(0))
}

test "a stop may only be the last codon" {
  stop = each("TAA", "TAG", "TGA", "TAR", "TRA")
  expect judge([(0, "ATG{stop}")]) is none
  expect judge([(0, "ATG"), (0, "{stop}CCC")]) == at(1, :early_stop(1))
  expect judge([(0, "{stop}TAA")]) == at(0, :early_stop(0))
}

test "a stop that's out of frame or uncertain does no harm" {
  expect judge([(0, each("ATAACCTAA", "CCTGACTAA", "TANTRRTGGTAA"))]) is none
}

test "neither a start codon nor a final stop is needed" { expect judge([(0, "CCCAAA")]) is none }

test "a stop across junctions is in the exon that completes it" {
  expect judge([(0, "ATGT"), (1, "AACCC")]) == at(1, :early_stop(1))
  expect judge([(0, "ATGT"), (1, "A"), (2, "A"), (0, "CCC")]) == at(2, :early_stop(1))
}

test "bases that are left over break the last exon" {
  expect judge([(0, "A")]) == at(0, :partial_codon)
  expect judge([(0, "ATGC"), (1, "CCAA")]) == at(1, :partial_codon)
  expect judge([(0, "ATGTAAC")]) == at(0, :partial_codon)
}

test "of several faults, the first along the strand is named" {
  expect judge([(0, "TAACCC"), (1, "CC")]) == at(0, :early_stop(0))
  expect judge([(0, "ATG"), (1, "TAACCC"), (2, "C")]) == at(1, :wrong_phase(3))
  expect judge([(0, "ATGTAATAGCCCC")]) == at(0, :early_stop(1))
}
