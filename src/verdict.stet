// Whether a model is accepted against one version of a reference, and if not, why.
import json { Json }
import sql { Row }
import ./frame { Break }
import ./splice { Excerpt }
import ./transcript { Exon, Transcript }

pub type Status = accepted | rejected
pub Status is Json
pub Status is Row

pub type ErrorKind = wrong_phase | early_stop | partial_codon | outside_reference
pub ErrorKind is Json

// `exon` is counted from 1 along the strand, and `start` and `end` are that exon's.
pub data Rejection is Json { kind: ErrorKind, exon: Int, start: Int, end: Int, message: Text }

pub data Verdict is Json { version: Int, status: Status, rejection: Rejection? }

fn blame(exons: [Exon], index: Int, kind: ErrorKind, problem: Str) -> Rejection {
  (exon, number) = (exons[index], index + 1)
  message = "Exon {number} {problem}."
  Rejection { kind, exon: number, start: exon.start, end: exon.end, message }
}

fn explain(exons: [Exon], found: Break, coding_length: Int) -> Rejection {
  (kind, problem): (ErrorKind, Text) = match found.fault {
    :wrong_phase(before) => (
      :wrong_phase,
      "declares phase {exons[found.exon].phase}, but the coding length before it is {before}, which gives phase {before % 3}",
    )
    :early_stop(codon) =>
      (:early_stop, "has an in-frame stop at codon {codon + 1} of {coding_length / 3}")
    :partial_codon => (
      :partial_codon,
      "ends the coding sequence at length {coding_length}, which isn't a multiple of three",
    )
  }

  blame(exons, found.exon, kind, problem)
}

fn find_rejection(model: Transcript, excerpt: Excerpt) -> Rejection? {
  // A model that leaves its reference has no coding sequence, so this comes first.
  if model.exons.find_where(exon => exon.end > excerpt.length) is some(index) {
    problem = "goes past the end of the reference, whose length is {excerpt.length}"
    return blame(model.exons, index, :outside_reference, problem)
  }

  coding = splice.coding_bases(model, excerpt)
  explain(model.exons, try frame.first_break(model.exons, coding), coding.size)
}

spec fn fits(exons: [Exon], reference: [u8]) -> Bool {
  every exon in exons { exon.end <= reference.size }
}

spec fn passes_every_check(exons: [Exon], reference: [u8]) -> Bool {
  fits(exons, reference) and frame.is_sound(exons, splice.coding_sequence(exons, reference))
}

// The kind that a curator would search for to find what's wrong with one exon, if anything is.
spec fn error_in(exons: [Exon], reference: [u8], index: Int) -> ErrorKind? {
  coding = splice.coding_sequence(exons, reference)
  if not fits(exons, reference) {
    if exons[index].end > reference.size { :outside_reference } else { none }
  } else if frame.has_wrong_phase(exons, index) {
    :wrong_phase
  } else if frame.completes_early_stop(exons, coding, index) {
    :early_stop
  } else if index == exons.size - 1 and coding.size % 3 != 0 {
    :partial_codon
  } else {
    none
  }
}

spec fn names_first_error(rejection: Rejection, exons: [Exon], reference: [u8]) -> Bool {
  index = rejection.exon - 1
  0 <= index < exons.size
    and rejection.start == exons[index].start
    and rejection.end == exons[index].end
    and error_in(exons, reference, index) == some(rejection.kind)
    and every earlier in 0..index { error_in(exons, reference, earlier) is none }
}

pub fn judge(model: Transcript, excerpt: Excerpt) -> Verdict {
  // A verdict names its version, and a rejection always says why.
  claim result.version == excerpt.version
  claim (result.status is :rejected) == (result.rejection is not none)

  // **Accepted means that every check passed,** on the reference that the excerpt is from.
  claim every reference: List<u8> {
    if splice.is_cut_from(excerpt, model, reference) {
      (result.status is :accepted) == passes_every_check(model.exons, reference)
    }
  }

  // **The right exon, and the right kind.** It has that error, and no exon before it has any.
  claim every reference: List<u8> {
    if splice.is_cut_from(excerpt, model, reference) and result.rejection is some(rejection) {
      names_first_error(rejection, model.exons, reference)
    }
  }

  rejection = find_rejection(model, excerpt)
  status: Status = if rejection is none { :accepted } else { :rejected }
  Verdict { version: excerpt.version, status, rejection }
}
