// What a model may be, and checking one. A submission and an import both get their verdicts here.
import error
import json { Json }
import server/db { Tx }
import ./references { ReferenceName, Version }
import ./transcript { Exon, Malformed, Transcript }
import ./verdict { Verdict }

// Titin has 363 exons and about 108,000 coding bases.
const max_exons_per_model = 5_000
const max_coding_length_per_model = 1_000_000

pub type Gene = Text where 1 <= it.char_count() <= 200
pub type TranscriptId = Text where 1 <= it.char_count() <= 200
pub type Exons = List<Exon> where it.size <= max_exons_per_model

pub data Submission is Json { gene: Gene, reference: ReferenceName, version: Version, exons: Exons }

// Why a submission gets no verdict, and isn't saved.
pub type Refusal = malformed(Malformed) | too_long | no_reference

pub fn Refusal.reason(self) -> error.Sentence {
  match self {
    :malformed(:no_exons) => "A model needs an exon."
    :malformed(:mixed_strands) => "The exons have to be on one strand."
    :malformed(:overlap(position)) => "Two exons overlap at position {position}."
    :too_long => "A model may have at most {max_coding_length_per_model} coding bases."
    :no_reference => "There's no such version of that reference."
  }
}

// Only some have a code of their own.
pub fn Refusal.code(self, otherwise: error.Sentence = "") -> error.Sentence {
  if self is :no_reference { "no_reference" } else { otherwise }
}

// A model and its verdict. Only `check` makes one, and nothing else can be saved.
pub type Checked {
  pub readonly gene: Text,
  pub readonly transcript: Text?,
  pub readonly reference: Text,
  pub readonly exons: List<Exon>,
  pub readonly verdict: Verdict,
}

pub fn check(edit tx: Tx, new: Submission, transcript: Text?) -> Checked {
  // **It's the same model, with the verdict on its exons against the version that it names.**
  claim if succeeds {
    result.gene == new.gene
      and result.transcript == transcript
      and result.reference == new.reference
      and result.verdict.version == new.version
      and is_permutation(result.exons, new.exons)
  }

  claim if succeeds {
    any references.fetch_excerpt(_, model, name, version) returned some(excerpt) {
      model.exons == result.exons
        and name == new.reference
        and version == new.version
        and result.verdict == verdict.judge(model, excerpt)
    }
  }

  model = Transcript(new.exons) catch e { fail Refusal.malformed(e) }
  if model.coding_length() > max_coding_length_per_model { fail Refusal.too_long }

  excerpt = references.fetch_excerpt(edit tx, model, new.reference, new.version)
    else fail Refusal.no_reference

  Checked {
    gene: new.gene,
    transcript,
    reference: new.reference,
    exons: model.exons,
    verdict: verdict.judge(model, excerpt),
  }
}
