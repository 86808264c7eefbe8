// The lines of a GFF3 file. It's read as bytes, since comments and other attributes may be in any
// encoding.
import ./transcript { Exon, Phase, Position, Strand }

pub table Problem | words: Literal {
  columns         | "It doesn't have nine columns, with tabs between them."
  escape          | "It has a bad percent escape, or a name that isn't UTF-8."
  coordinates     | "A CDS needs a start and an end from 1 to 2000000000, in that order."
  strand          | "A CDS's strand has to be + or -."
  phase           | "A CDS's phase has to be 0, 1 or 2."
  nameless        | "A CDS needs a Parent or an ID."
}

pub data Unreadable { line: Int, problem: Problem }

// The texts are decoded, and the parents are in the order that they're listed.
pub data Attributes { id: Text? = none, name: Text? = none, parents: Set<Text> = Set() }

// Only a CDS has an `exon`, whose phase is ours.
pub data Line { number: Int, reference: Text, attributes: Attributes, exon: Exon? }

// GFF3 counts the bases that an exon adds to an unfinished codon, and we count those that the codon
// has already.
fn our_phase(theirs: Phase) -> Phase {
  // **A sound gene stays sound, and a shifted one stays shifted,** whatever length comes before.
  claim every before: Size { ((before + theirs) % 3 == 0) == (result == before % 3) }

  match theirs {
    0 => 0
    1 => 2
    else => 1
  }
}

fn read_position(column: [u8]) -> Position {
  Position.of(column.parse_digits(10) else fail Problem.coordinates) else fail Problem.coordinates
}

fn read_exon(start: [u8], end: [u8], strand: [u8], phase: [u8]) -> Exon {
  (low, high) = (read_position(start), read_position(end))
  if high < low { fail Problem.coordinates }

  Exon {
    start: low,
    end: high,
    strand: match strand {
      ['+'] => Strand.forward
      ['-'] => Strand.reverse
      else => fail Problem.strand
    },
    phase: our_phase(match phase {
      ['0'] => 0
      ['1'] => 1
      ['2'] => 2
      else => fail Problem.phase
    }),
  }
}

fn decode(escaped: [u8]) -> Text {
  escaped.percent_decode()?.into_text() else fail Problem.escape
}

fn read_attributes(column: [u8]) -> Attributes {
  var found = Attributes {}
  for attribute in column.split(';') {
    (tag, some(value)) = attribute.trim_start().cut('=') else continue
    if tag == "ID" {
      id = decode(value)
      if found.id is none { found.id = id }
    } else if tag == "Name" {
      name = decode(value)
      if found.name is none { found.name = name }
    } else if tag == "Parent" {
      for parent in value.split(',') { found.parents.add(decode(parent)) }
    }
  }

  found
}

fn read_line(number: Int, text: [u8]) -> Line {
  [reference, _, kind, start, end, _, strand, phase, listed] =
    text.split_n('\t', 10).list() else fail Problem.columns

  attributes = read_attributes(listed)
  exon = if kind == "CDS" { some(read_exon(start, end, strand, phase)) } else { none }
  if exon is not none and attributes.parents.is_empty() and attributes.id is none {
    fail Problem.nameless
  }

  Line { number, reference: decode(reference), attributes, exon }
}

// Visits each line that has a feature, in order, and fails at the first that's unreadable.
pub fn each_line(file: [u8], visit: fn(take Line)) {
  var number = 0
  for raw in file.split('\n') {
    number += 1
    if raw.trim_end() == "##FASTA" { return }
    if raw.trim().is_empty() or raw.starts_with("#") { continue }

    line = read_line(number, raw.strip_suffix("\r") else raw) catch problem {
      fail Unreadable { line: number, problem }
    }

    visit(line)
  }
}
