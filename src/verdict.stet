// Whether a model is accepted against one version of a reference, and if not, why.
import json { Json }
import sql { Row }
import ./dna
import ./frame { Break }
import ./transcript { Exon, Transcript }

pub type Status = accepted | rejected
pub Status is Json
pub Status is Row

pub type ErrorKind = wrong_phase | early_stop | partial_codon | outside_reference
pub ErrorKind is Json

// `exon` is counted from 1 along the strand, and `start` and `end` are that exon's.
pub data Rejection is Json { kind: ErrorKind, exon: Int, start: Int, end: Int, message: Text }

pub data Verdict is Json { version: Int, status: Status, rejection: Rejection? }

// What a check needs from a version of a reference. `length` is the whole sequence's. `bases` are
// those under the model's exons, joined as they lie on the forward strand.
pub data Excerpt is Row { version: Int, length: Int, bases: List<u8> }

fn coding_bases(model: Transcript, excerpt: Excerpt) -> List<u8> {
  match model.strand() {
    :forward => excerpt.bases
    :reverse => dna.reverse_complement(excerpt.bases)
  }
}

fn blame(exons: [Exon], index: Int, kind: ErrorKind, problem: Str) -> Rejection {
  (exon, number) = (exons[index], index + 1)
  message = "Exon {number} {problem}."
  Rejection { kind, exon: number, start: exon.start, end: exon.end, message }
}

fn explain(exons: [Exon], found: Break, coding_length: Int) -> Rejection {
  (kind, problem): (ErrorKind, Text) = match found.fault {
    :wrong_phase(before) => (
      :wrong_phase,
      "declares phase {exons[found.exon].phase}, but the coding length before it is {before}, which gives phase {before % 3}",
    )
    :early_stop(codon) =>
      (:early_stop, "has an in-frame stop at codon {codon + 1} of {coding_length / 3}")
    :partial_codon => (
      :partial_codon,
      "ends the coding sequence at length {coding_length}, which isn't a multiple of three",
    )
  }

  blame(exons, found.exon, kind, problem)
}

fn find_rejection(model: Transcript, excerpt: Excerpt) -> Rejection? {
  // A model that leaves its reference has no coding sequence, so this comes first.
  if model.exons.find_where(exon => exon.end > excerpt.length) is some(index) {
    problem = "goes past the end of the reference, whose length is {excerpt.length}"
    return blame(model.exons, index, :outside_reference, problem)
  }

  coding = coding_bases(model, excerpt)
  explain(model.exons, try frame.first_break(model.exons, coding), coding.size)
}

spec fn fits(model: Transcript, excerpt: Excerpt) -> Bool {
  every exon in model.exons { exon.end <= excerpt.length }
}

// The kind of error that a curator would search for to find what's wrong with one exon, if
// anything.
spec fn error_in(exons: [Exon], length: Int, coding: [u8], index: Int) -> ErrorKind? {
  if any exon in exons { exon.end > length } {
    if exons[index].end > length { :outside_reference } else { none }
  } else if frame.has_wrong_phase(exons, index) {
    :wrong_phase
  } else if frame.completes_early_stop(exons, coding, index) {
    :early_stop
  } else if index == exons.size - 1 and coding.size % 3 != 0 {
    :partial_codon
  } else {
    none
  }
}

spec fn names_first_error(rejection: Rejection, exons: [Exon], length: Int, coding: [u8]) -> Bool {
  index = rejection.exon - 1
  0 <= index < exons.size
    and rejection.start == exons[index].start
    and rejection.end == exons[index].end
    and error_in(exons, length, coding, index) == some(rejection.kind)
    and every earlier in 0..index { error_in(exons, length, coding, earlier) is none }
}

pub fn judge(model: Transcript, excerpt: Excerpt) -> Verdict {
  // **Accepted means that every check passed,** on the version that the verdict names.
  claim result.version == excerpt.version
  claim (result.status is :accepted)
    == (fits(model, excerpt) and frame.is_sound(model.exons, coding_bases(model, excerpt)))

  // A rejection always says why, and names the exon that `first_break` found.
  claim (result.status is :rejected) == (result.rejection is not none)
  claim if fits(model, excerpt) and result.rejection is some(rejection) {
    frame.first_break(model.exons, coding_bases(model, excerpt)) is some(found)
      and rejection.exon == found.exon + 1
      and rejection.start == model.exons[found.exon].start
      and rejection.end == model.exons[found.exon].end
  }

  // **The right exon, and the right kind.** It has that error, and no exon before it has any.
  claim if result.rejection is some(rejection) {
    names_first_error(rejection, model.exons, excerpt.length, coding_bases(model, excerpt))
  }

  rejection = find_rejection(model, excerpt)
  status: Status = if rejection is none { :accepted } else { :rejected }
  Verdict { version: excerpt.version, status, rejection }
}
