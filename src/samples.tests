// Sequences, exons and files that tests share.
import ./transcript { Exon, Phase, Position, Strand }

// The exons at 3-6 and 11-15 spell ATGC CCTAA. With `broken`, they spell ATGT AATAA.
pub const intact: Str = "ggATGCgtagCCTAAgg"
pub const broken: Str = "ggATGTgtagAATAAgg"

pub fn exons_on(strand: Strand, spans: [(Position, Position, Phase)]) -> List<Exon> {
  spans.map(((start, end, phase)) => Exon { start, end, strand, phase })
}

pub fn two_exons(second_phase: Phase = 1) -> List<Exon> {
  exons_on(:forward, [(3, 6, 0), (11, 15, second_phase)])
}

// Makes a file of these lines, in which each space stands for a tab.
pub fn file_of(lines: [Text]) -> Text { lines.map(line => line.replace(" ", "\t") + "\n").join("") }

// t1 is on chr1's forward strand, and t2 on chr2's reverse. Both are sound.
pub const lines_of_a: List<Text> = [
  "##gff-version 3",
  "chr1 . gene 3 15 . + . ID=g1;Name=Ppd1",
  "chr1 . mRNA 3 15 . + . ID=t1;Parent=g1",
  "chr1 . exon 1 6 . + . Parent=t1",
  "chr1 . CDS 3 6 . + 0 Parent=t1",
  "chr2 . CDS 1 7 . - 1 Parent=t2",
  "chr1 . CDS 11 15 . + 2 Parent=t1",
  "chr2 . CDS 12 16 . - 0 Parent=t2",
  "chr2 . mRNA 1 16 . - . ID=t2;Parent=g%2C2",
]

// Each change is a line's number, some of its text, and what replaces that.
pub fn file_a(changes: [(Int, Str, Str)] = []) -> Text {
  var lines = copy lines_of_a
  for (number, from, to) in changes { lines[number - 1] = lines[number - 1].replace(from, to) }
  file_of(lines)
}

// One model comes before t2, and one after.
pub fn three_models() -> Text { file_a() + file_of(["chr1 . CDS 3 5 . + 0 ID=t3"]) }
