// The rule that this service exists to enforce: where a coding sequence's reading frame first
// breaks. The claims use the spec functions, which are kept apart from the code so that a slip in
// either makes the proof fail.
import ./dna
import ./transcript { Exon }

pub type Fault =
  | wrong_phase(bases_before: Int)
  | early_stop(codon: Int)  // counted from 0
  | partial_codon

// `exon` is an index into the exons that were checked.
pub data Break { exon: Int, fault: Fault }

pub spec fn length_before(exons: [Exon], index: Int) -> Int {
  exons[..index].sum(exon => exon.end - exon.start + 1)
}

// R is "A or G", so TAR and TRA are stops whichever it is.
spec fn spells_stop(a: u8, b: u8, c: u8) -> Bool {
  (a, b, c) is ('T', 'A', 'A')
    | ('T', 'A', 'G')
    | ('T', 'G', 'A')
    | ('T', 'A', 'R')
    | ('T', 'R', 'A')
}

// **No stop is missed, and none is guessed.** Those five are all of the codons that can only be
// read as one of the genetic code's three stops.
claim every a: u8, b: u8, c: u8 {
  if dna.is_code(a) and dna.is_code(b) and dna.is_code(c) {
    spells_stop(a, b, c) == every x in dna.meaning(a), y in dna.meaning(b), z in dna.meaning(c) {
      (x, y, z) is ('T', 'A', 'A') | ('T', 'A', 'G') | ('T', 'G', 'A')
    }
  }
}

spec fn is_early_stop(coding: [u8], codon: Int) -> Bool {
  0 <= codon < coding.size / 3 - 1
    and spells_stop(coding[3 * codon], coding[3 * codon + 1], coding[3 * codon + 2])
}

// A stop that spans a junction belongs to the exon that completes it.
spec fn has_fault(exons: [Exon], coding: [u8], index: Int, fault: Fault) -> Bool {
  match fault {
    :wrong_phase(before) =>
      before == length_before(exons, index) and exons[index].phase != before % 3
    :early_stop(codon) => is_early_stop(coding, codon)
      and length_before(exons, index) <= 3 * codon + 2 < length_before(exons, index + 1)
    :partial_codon => index == exons.size - 1 and coding.size % 3 != 0
  }
}

pub spec fn has_wrong_phase(exons: [Exon], index: Int) -> Bool {
  exons[index].phase != length_before(exons, index) % 3
}

pub spec fn completes_early_stop(exons: [Exon], coding: [u8], index: Int) -> Bool {
  any codon in length_before(exons, index) / 3..length_before(exons, index + 1) / 3 {
    is_early_stop(coding, codon)
  }
}

// Whether nothing is wrong up to the end of the first `count` exons.
spec fn holds_through(exons: [Exon], coding: [u8], count: Int) -> Bool {
  (every i in 0..count { exons[i].phase == length_before(exons, i) % 3 })
    and every codon in 0..length_before(exons, count) / 3 { not is_early_stop(coding, codon) }
}

pub spec fn is_sound(exons: [Exon], coding: [u8]) -> Bool {
  coding.size % 3 == 0
    and (every i in 0..exons.size { exons[i].phase == length_before(exons, i) % 3 })
    and every codon in 0..coding.size / 3 { not is_early_stop(coding, codon) }
}

fn is_stop(codon: [u8]) -> Bool {
  require codon.size == 3
  claim result == spells_stop(codon[0], codon[1], codon[2])

  codon[0] == 'T' and match codon[1] {
    'A' => codon[2] is 'A' | 'G' | 'R'
    'G' | 'R' => codon[2] == 'A'
    else => false
  }
}

// `exons` are in reading order, and `coding` is their spliced bases in upper case.
pub fn first_break(exons: [Exon], coding: [u8]) -> Break? {
  require exons.size >= 1, coding.size == exons.sum(exon => exon.length())

  // **No garbled protein, and no false alarm.**
  claim (result is none) == is_sound(exons, coding)

  // **The first break.** The named exon has that fault, and nothing is wrong before it.
  claim if result is some(found) {
    0 <= found.exon < exons.size
      and has_fault(exons, coding, found.exon, found.fault)
      and holds_through(exons, coding, found.exon)
  }

  // In one exon, a wrong phase comes before a stop, and a stop before leftover bases.
  claim if result is some(found) {
    match found.fault {
      :wrong_phase(_) => true
      :early_stop(_) => not has_wrong_phase(exons, found.exon)
      :partial_codon => holds_through(exons, coding, exons.size)
    }
  }

  var done = 0
  for index, exon in exons {
    // The exons so far have no fault, so the next one that is found is the first.
    invariant done == length_before(exons, index) and holds_through(exons, coding, index)

    if exon.phase != done % 3 { return Break { exon: index, fault: :wrong_phase(done) } }

    end = done + exon.length()
    for codon in done / 3..min(end / 3, coding.size / 3 - 1) {
      if is_stop(coding[3 * codon..3 * codon + 3]) {
        return Break { exon: index, fault: :early_stop(codon) }
      }
    }

    done = end
  }

  if done % 3 != 0 { Break { exon: exons.size - 1, fault: :partial_codon } } else { none }
}
