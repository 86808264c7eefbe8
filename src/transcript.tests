fn exon(start: Position, end: Position, strand: Strand = :forward) -> Exon {
  Exon { start, end, strand, phase: 0 }
}

fn starts(exons: [Exon]) -> List<Int> { Transcript(exons).exons.map(each => Int(each.start)) }

test "exons are put in order along their strand" {
  expect starts([exon(20, 29), exon(1, 9), exon(10, 10)]) == [1, 10, 20]
  expect starts([exon(1, 9, :reverse), exon(20, 29, :reverse)]) == [20, 1]
}

test "exons that don't make one coding sequence are refused" {
  expect Transcript([]) fails :no_exons
  expect Transcript([exon(1, 9), exon(20, 29, :reverse)]) fails :mixed_strands

  strand = each(Strand.all)
  expect Transcript([exon(1, 9, strand), exon(9, 12, strand)]) fails :overlap(9)
  expect Transcript([exon(1, 9, strand), exon(1, 9, strand)]) fails :overlap(1)
  expect Transcript([exon(4, 5, strand), exon(1, 9, strand)]) fails :overlap(4)
}

test "an exon is read from JSON only if its numbers make sense" {
  expect json.decode<Exon>(`{"start":3,"end":3,"strand":"-","phase":0}`) == exon(3, 3, :reverse)
  expect json.try_decode<Exon>(
    each(
      `{"start":0,"end":3,"strand":"+","phase":0}`,
      `{"start":4,"end":3,"strand":"+","phase":0}`,
      `{"start":1,"end":3,"strand":".","phase":0}`,
      `{"start":1,"end":3,"strand":"+","phase":3}`,
      `{"start":1,"end":3,"strand":"+"}`,
    )
  ) is none
}

type Small = Int where 1 <= it <= 12

test "exons are refused just when they share a base" (spans: List<(Small, Small)>, strand: Strand) {
  exons = spans.map(((start, length)) => exon(start * 3, start * 3 + length - 1, strand))
  bases = exons.flat_map(one => List.filled_by(one.length(), i => one.start + i))
  if exons.is_empty() { return }
  if Set.of(bases).size == bases.size {
    expect Transcript(exons).coding_length() == bases.size
  } else {
    expect Transcript(exons) fails :overlap(_)
  }
}
