import ./transcript { Phase, Position, Strand }

fn judged(strand: Strand, spans: [(Position, Position, Phase)], bases: Str) -> Verdict {
  exons = spans.map(((start, end, phase)) => Exon { start, end, strand, phase })
  judge(Transcript(exons), Excerpt {
    name: "chr1",
    version: 7,
    length: 30,
    bases: copy bases.bytes,
  })
}

fn message(verdict: Verdict) -> Text { verdict.rejection?.message else "accepted" }

test "the reverse strand is read from its highest exon, and complemented" {
  spans: List<(Position, Position, Phase)> = [(1, 5, 1), (27, 30, 0)]
  expect judged(:reverse, spans, "TTAGGGCAT")  // ATGC CCTAA
    == Verdict { version: 7, status: :accepted, rejection: none }
  expect judged(:reverse, spans, "GGGTTACAT").rejection  // ATGT AACCC
    is some(Rejection { kind: :early_stop, exon: 2, start: 1, end: 5, .. })
  expect judged(:forward, spans, "TTAGGGCAT").rejection
    is some(Rejection { kind: :wrong_phase, exon: 1, start: 1, end: 5, .. })
}

test "each kind of rejection says what's wrong" {
  expect message(judged(:forward, [(1, 4, 0), (11, 12, 2)], "ATGCCC"))
    == "Exon 2 declares phase 2, but the coding length before it is 4, which gives phase 1."
  expect message(judged(:forward, [(1, 9, 0)], "ATGTAACCC"))
    == "Exon 1 has an in-frame stop at codon 2 of 3."
  expect message(judged(:forward, [(1, 4, 0)], "ATGC"))
    == "Exon 1 ends the coding sequence at length 4, which isn't a multiple of three."
  expect message(judged(:forward, [(1, 3, 0), (29, 31, 0)], "ATGCC"))
    == "Exon 2 goes past the end of the reference, whose length is 30."
}

test "of the exons that leave the reference, the first along the strand is named" {
  spans: List<(Position, Position, Phase)> = [(1, 3, 1), (29, 31, 0), (40, 42, 0)]
  expect judged(:forward, spans, "ATGCC").rejection
    is some(Rejection { kind: :outside_reference, exon: 2, start: 29, .. })
  expect judged(:reverse, spans, "ATGCC").rejection
    is some(Rejection { kind: :outside_reference, exon: 1, start: 40, .. })
}
