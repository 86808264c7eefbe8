import ./samples { file_of }

fn cds(attributes: Str, reference: Str = "chr1", end: Int = 5) -> Text {
  "{reference} . CDS 3 {end} . + 0 {attributes}"
}

fn feature(attributes: Str) -> Text { "chr1 . mRNA 1 9 . + . {attributes}" }

fn outline(lines: [Text]) -> List<Text> {
  read(file_of(lines)).drafts.map(draft => "{draft.transcript} of {draft.gene} at {draft.lines}")
}

test "a CDS is in the model of each of its parents, or else goes by its own ID" {
  expect outline([cds("ID=x;Parent=b,a,b"), cds("ID=c;Name=dnaA"), cds("Parent=a"), cds("ID=c")])
    == ["b of b at [1]", "a of a at [1, 3]", "c of dnaA at [2, 4]"]
}

test "a gene is at the top of the first parents, and the first line with an ID counts" {
  expect outline([
    feature("ID=g1;Name=Ppd1"),
    feature("ID=g1;Name=later;Parent=t1"),
    cds("Parent=t1,t2,t3;Name=exon"),
    feature("ID=t1;Name=Ppd1-201;Parent=g1,g2"),
    feature("ID=t2;Name=named;Parent=absent"),
    feature("ID=t3;Parent=g2,g1"),
    feature("ID=g2"),
  ]) == ["t1 of Ppd1 at [3]", "t2 of absent at [3]", "t3 of g2 at [3]"]
}

test "the drafts stop at the first flawed model" {
  (longest, too_long) = ("é".repeat(200), "a".repeat(201))
  flawed: List<(List<Text>, Flaw)> = [
    ([cds("Parent=t"), feature("ID=t"), cds("Parent=t", "chr2"), feature("ID=%74")], :reused_id),
    ([cds("ID=c"), feature("ID=c"), feature("ID=c")], :reused_id),
    ([cds("ID=c"), cds("ID=c", "chr2")], :two_references),
    ([cds("ID=c;Parent=c")], :parents_loop),
    ([cds("Parent=t"), feature("ID=t;Parent=g"), feature("ID=g;Parent=g")], :parents_loop),
    ([cds("ID=c;Parent=")], :transcript),
    ([cds("ID={too_long};Name=g")], :transcript),
    ([cds("ID=c%00;Name=g")], :nul),
    ([cds("ID=c;Name=")], :gene),
    ([cds("ID=c;Name={too_long}")], :gene),
    ([cds("ID=c;Name=g%00")], :nul),
    ([cds("ID=c", "")], :reference),
    ([cds("ID=c", too_long)], :reference),
    ([cds("ID=c", "chr%00")], :nul),
    (List.filled(5_001, cds("ID=c")), :exons),
  ]

  for (lines, flaw) in flawed {
    reading = read(file_of([cds("ID={longest}", longest)] + lines + [cds("ID=after"), cds("ID=")]))
    expect reading.drafts.size == 1 and reading.flawed == Flawed { line: 2, flaw }
  }
}

test "a file needs a CDS" {
  expect read(file_of([feature("ID=t"), "##FASTA", cds("Parent=t")])) fails BadFile.no_cds
  expect read("") fails BadFile.no_cds
}

fn parents(count: Int) -> Text { "Parent={List.filled_by(count, i => "t{i}").join(",")}" }

test "a file may reach each limit, which counts an exon in each of its models" {
  at_limit: List<List<Text>> = [
    [cds(parents(5_000))],
    List.filled(1_000, cds(parents(100))),
    [cds(parents(20), end: 1_000_002)],
  ]

  for lines in at_limit {
    expect read(file_of(lines)).flawed is none
    over = lines + [cds("ID=", end: 3)]
    expect read(file_of(over)) fails BadFile.too_large
    expect read(file_of(over + ["bad"])) fails gff3.Unreadable { problem: :columns, .. }
  }
}

// ## Against a plain version

type Id = a | b | c | d | e
type Parents = List<Id> where it.size <= 2
data Sample { is_cds: Bool, id: Id?, is_named: Bool, parents: Parents }

fn Sample.transcripts(self) -> List<Id> {
  if not @is_cds { [] } else if @parents.is_empty() and @id is some(id) { [id] } else { @parents }
}

fn Sample.line(self, number: Int) -> Text {
  var listed = "Note=x"
  if @id is some(id) { listed.add(";ID={id}") }
  if @is_named { listed.add(";Name=name{number}") }
  if not @parents.is_empty() { listed.add(";Parent={@parents.map(id => "{id}").join(",")}") }
  if @transcripts().is_empty() { feature(listed) } else { cds(listed, end: number + 2) }
}

// Returns none if the parents loop.
fn plain_gene(samples: [Sample], id: Id, steps: Int = 0) -> Text? {
  if steps > Id.all.size { return none }
  at = samples.find_where(sample => sample.id == id) else return "{id}"
  if samples[at].parents.first() is some(parent) { return plain_gene(samples, parent, steps + 1) }
  if samples[at].is_named { "name{at + 1}" } else { "{id}" }
}

test "lines in any order make the same models as the plain version does" (samples: List<Sample>) {
  file = file_of(List.filled_by(samples.size, i => samples[i].line(i + 1)))
  order = Set.of(samples.flat_map(sample => sample.transcripts()))
  if order.is_empty() { return }

  var expected = Reading { drafts: [], flawed: none }
  for id in order {
    lines =
      List.filled_by(samples.size, i => i + 1).filter(n => samples[n - 1].transcripts().has(id))
    if samples.count(sample => sample.id == id and sample.transcripts().is_empty()) >= 2 {
      expected.flawed = Flawed { line: lines[0], flaw: :reused_id }
      break
    }

    gene = plain_gene(samples, id) else {
      expected.flawed = Flawed { line: lines[0], flaw: :parents_loop }
      break
    }

    exons = lines.map(n => Exon { start: 3, end: n + 2, strand: :forward, phase: 0 })
    expected.drafts.push(Draft { transcript: id.name, gene, reference: "chr1", exons, lines })
  }

  expect read(file) == expected
}

test "no model is made of more than one transcript line" (samples: List<Sample>) {
  lines = List.filled_by(samples.size, i => samples[i].line(i + 1))
  if not lines.any(line => line.contains(" CDS ")) { return }

  for draft in read(file_of(lines)).drafts {
    own_lines = lines.filter(line => line.split(';').has("ID={draft.transcript}"))
    expect own_lines.count(line => not line.contains(" CDS ")) <= 1
  }
}
