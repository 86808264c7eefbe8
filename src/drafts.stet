// Gathering a GFF3 file's lines into drafts, which are models that haven't been checked yet.
import ./gff3 { Line }
import ./models { Exons, Gene, TranscriptId }
import ./references { ReferenceName }
import ./transcript { Exon }

pub const max_models_per_file = 5_000
pub const max_exons_per_file = 100_000
pub const max_coding_length_per_file = 20_000_000

// The exons are in the file's order, and `lines` has the number of each one's line.
pub data Draft {
  transcript: TranscriptId,
  gene: Gene,
  reference: ReferenceName,
  exons: Exons,
  lines: List<Int>,
}

pub table Flaw   | words: Literal {
  reused_id      | "Its transcript's ID is used more than once."
  two_references | "A model's exons have to be on one reference."
  parents_loop   | "This model's parents form a loop."
  nul            | "A name can't have a NUL in it."
  transcript     | "A transcript's ID has to be 1 to 200 characters."
  gene           | "A gene's name has to be 1 to 200 characters."
  reference      | "A reference's name has to be 1 to 200 characters."
  exons          | "This model has more exons than one may."
}

// `line` is the model's first CDS line.
pub data Flawed { line: Int, flaw: Flaw }

// The drafts stop at the first model that's flawed. That isn't a failure, since one before it may
// yet be refused when it's checked, and has to be named first.
pub data Reading { drafts: List<Draft>, flawed: Flawed? }

pub type BadFile = no_cds | too_large

// ## Genes

// `top` is the furthest ancestor that has a line, once that's known. `use_count` counts the lines
// that have its ID, apart from CDS lines, since the pieces of one CDS share theirs.
data Feature { name: Text, parent: Text?, top: Size? = none, use_count: Int = 0 }

// Each ID's first line, and where that is in `features`.
type Features { features: List<Feature> = [], places: Map<Text, Size> = Map() }

fn Features.add(edit self, line: Line) {
  id = line.attributes.id else return
  place = @places.get_or_insert(id, @features.size)
  if place == @features.size {
    @features.push(Feature {
      name: line.attributes.name else id,
      parent: line.attributes.parents.keys().first(),
    })
  }

  if line.exon is none { @features[place].use_count += 1 }
}

fn Features.is_reused(self, id: Str) -> Bool {
  @places.get(id) is some(place) and @features[place].use_count > 1
}

// Each step up is remembered, so a long chain is only climbed once, however many models share it.
fn Features.gene_of(edit self, transcript: Str) -> Text {
  var at = @places.get(transcript) else return transcript
  var climbed = List<Size>()
  while @features[at].top is none {
    if climbed.size == @features.size { fail Flaw.parents_loop }
    climbed.push(at)
    at = @places.get(@features[at].parent else break) else break
  }

  top = @features[at].top else at
  for place in climbed { @features[place].top = top }
  @features[top].parent else @features[top].name
}

// ## Models

data Cds { line: Int, reference: Text, exon: Exon }

// `groups` has each transcript's places in `cds`, so that a line with many parents is kept once.
type Coding {
  cds: List<Cds> = [],
  groups: Map<Text, List<Size>> = Map(),
  exon_count: Int = 0,
  length: Int = 0,
}

fn Coding.is_too_large(self) -> Bool {
  @groups.size > max_models_per_file
    or @exon_count > max_exons_per_file
    or @length > max_coding_length_per_file
}

fn Coding.join(edit self, transcript: Str, place: Size) {
  if @is_too_large() { return }  // The rest of the file is only read to find an unreadable line.

  @groups.get_or_insert(transcript, []).push(place)
  @exon_count += 1
  @length += @cds[place].exon.length()
}

fn Coding.add(edit self, line: Line) {
  exon = line.exon else return
  place = @cds.size
  @cds.push(Cds { line: line.number, reference: line.reference, exon })

  for parent in line.attributes.parents { @join(parent, place) }
  if line.attributes.parents.is_empty() {
    @join(line.attributes.id else panic("a CDS has a Parent or an ID"), place)
  }
}

fn make_draft(transcript: Str, cds: [Cds], places: [Size], edit features: Features) -> Draft {
  // This comes first, since joining two transcripts may be the cause of any other flaw.
  if features.is_reused(transcript) { fail Flaw.reused_id }

  reference = cds[places[0]].reference
  if places.any(place => cds[place].reference != reference) { fail Flaw.two_references }

  // Postgres can't store a NUL in a text, so a submission that has one is refused too.
  gene = features.gene_of(transcript)
  if [transcript, gene[..], reference[..]].any(name => name.has('\0')) { fail Flaw.nul }

  Draft {
    transcript: TranscriptId.of(transcript) else fail Flaw.transcript,
    gene: Gene.of(gene) else fail Flaw.gene,
    reference: ReferenceName.of(reference) else fail Flaw.reference,
    exons: Exons.of(places.map(place => cds[place].exon)) else fail Flaw.exons,
    lines: places.map(place => cds[place].line),
  }
}

// The drafts are in the order in which CDS lines first name them.
pub fn read(file: [u8]) -> Reading {
  var features = Features {}, coding = Coding {}
  gff3.each_line(file, line => {
    features.add(line)
    coding.add(line)
  })

  if coding.groups.is_empty() { fail BadFile.no_cds }
  if coding.is_too_large() { fail BadFile.too_large }

  var drafts = List<Draft>()
  for transcript, places in coding.groups {
    draft = make_draft(transcript, coding.cds, places, edit features) catch flaw {
      return Reading { drafts, flawed: Flawed { line: coding.cds[places[0]].line, flaw } }
    }

    drafts.push(draft)
  }

  Reading { drafts, flawed: none }
}
