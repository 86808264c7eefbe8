// A gene model's exons, in the order that they're read.
import json { Json }

// Counted from 1 on the forward strand. Postgres addresses a sequence with 32 bits.
pub type Position = Int where 1 <= it <= 2_000_000_000
pub type Phase = Int where 0 <= it <= 2

pub type Strand = forward | reverse

pub Strand is Shown {
  fn text(self) -> Text {
    if self is :forward { "+" } else { "-" }
  }
}

pub Strand is FromText {
  misfit = "must be + or -"
  fn read(text: Str) -> Strand? { Strand.all.first_where(strand => strand.text() == text) }
}

// It includes both `start` and `end`, and `start` is the lower on either strand.
pub data Exon is Json { start: Position, end: Position, strand: Strand, phase: Phase }
  where start <= end, "can't end before it starts"

pub fn Exon.length(self) -> Int { @end - @start + 1 }

// Whether all of `first` is read before any of `second`.
spec fn precedes(first: Exon, second: Exon) -> Bool {
  first.strand == second.strand and match first.strand {
    :forward => first.end < second.start
    :reverse => second.end < first.start
  }
}

pub type Transcript { pub readonly exons: List<Exon> }
  // **Along the strand.** The exons share a strand, don't overlap, and are in reading order.
  claim @exons.size >= 1
  claim every i in 1..@exons.size { precedes(@exons[i - 1], @exons[i]) }
  claim every exon in @exons { exon.strand == @exons[0].strand }

// Why some exons don't make one coding sequence.
pub type Malformed = no_exons | mixed_strands | overlap(Position)

spec fn can_splice(a: Exon, b: Exon) -> Bool {
  a.strand == b.strand and (a.end < b.start or b.end < a.start)
}

// The exons may be listed in any order.
pub fn Transcript.new(listed: [Exon]) -> Transcript {
  // No exon is lost, added or changed.
  claim if succeeds { is_permutation(result.exons, listed) }

  // **No well-formed model is refused.**
  claim succeeds
    == (listed.size >= 1
      and every i in 0..listed.size, j in 0..i { can_splice(listed[i], listed[j]) })

  strand = listed.first()?.strand else fail Malformed.no_exons
  if listed.any(exon => exon.strand != strand) { fail Malformed.mixed_strands }

  exons = listed.sorted_by(exon => if strand is :forward { exon.start } else { -exon.end })
  for i in 1..exons.size {
    (earlier, later) = (exons[i - 1], exons[i])
    shared_from = max(earlier.start, later.start)
    if shared_from <= min(earlier.end, later.end) { fail Malformed.overlap(shared_from) }
  }

  Transcript { exons }
}

pub fn Transcript.strand(self) -> Strand { @exons[0].strand }

pub fn Transcript.coding_length(self) -> Int { @exons.sum(exon => exon.length()) }
