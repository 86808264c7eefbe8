import ./samples { file_of }

fn read_all(file: [u8]) -> List<Line> {
  var lines = List<Line>()
  each_line(file, line => lines.push(line))
  lines
}

fn attributes_in(column: [u8]) -> Attributes {
  read_all(concat(["chr1\t.\tgene\t1\t9\t.\t+\t.\t", column]))[0].attributes
}

test "a CDS is an exon, with our phase" {
  (theirs, ours): (Str, Phase) = each(("0", 0), ("1", 2), ("2", 1))
  strand = each(Strand.all)
  file = file_of(["chr%201 maker CDS 3 6 0.9 {strand} {theirs} Parent=t1"])
  expect read_all(file.replace("\n", each("\n", "\r\n", ""))) == [
    Line {
      number: 1,
      reference: "chr 1",
      attributes: Attributes { parents: Set.of(["t1"]) },
      exon: Exon { start: 3, end: 6, strand, phase: ours },
    },
  ]
}

test "blank lines and comments are skipped but counted, and FASTA ends the reading" {
  cds = "chr1 . CDS 3 3 . + 0 ID=c"
  file = file_of(["##gff-version 3", "", cds, " ", "###", "#{cds}", cds, "##FASTA", ">chr1", cds])
  expect read_all(file.replace("\n", each("\n", "\r\n"))).map(line => line.number) == [3, 7]
}

test "any other feature is no exon, whatever its numbers are" {
  kind = each("exon", "cds", "CDS_fragment")
  expect read_all(file_of(["chr1 . {kind} 9 x . ? . ."]))[0].exon is none
}

test "ID, Name and Parent are decoded once they've been split" {
  found = attributes_in("Parent=b,a%2Cc,b;Name=caf%C3%A9+1%3B; ID=%2541=x;")
  expect found.id == "%41=x" and found.name == "café+1;" and found.parents.keys() == ["b", "a,c"]

  repeated = attributes_in("ID=a;Name=;Parent=p;ID=b;Name=n;Parent=q")
  expect repeated.id == "a" and repeated.name == "" and repeated.parents.keys() == ["p", "q"]
}

test "other attributes aren't read" {
  expect attributes_in(concat(["Note=50% caf", [0xE9], ";id=a;GeneID=b;Name;parent=c"]))
    == Attributes {}
}

const unreadable: List<(Text, Problem)> = [
  (">chr1", :columns),
  ("chr1 . gene 3 6 . + .", :columns),
  ("chr1 . CDS 3 6 . + 0 ID=c ", :columns),
  ("chr1 . CDS 3 6 . + 0 ID=c\rchr1 . CDS 7 8 . + 2 ID=c", :columns),
  ("chr%1 . gene 3 6 . + . .", :escape),
  ("chr1 . gene 3 6 . + . ID=50%", :escape),
  ("chr1 . gene 3 6 . + . Name=caf%E9", :escape),
  ("chr1 . CDS 3 6 . + 0 Parent=a,%zz", :escape),
  ("chr1 . CDS 0 6 . + 0 ID=c", :coordinates),
  ("chr1 . CDS 7 6 . - 0 ID=c", :coordinates),
  ("chr1 . CDS +3 6 . + 0 ID=c", :coordinates),
  ("chr1 . CDS 3 . . + 0 ID=c", :coordinates),
  ("chr1 . CDS 3 2000000001 . + 0 ID=c", :coordinates),
  ("chr1 . CDS 3 99999999999999999999 . + 0 ID=c", :coordinates),
  ("chr1 . CDS 3 6 . . 0 ID=c", :strand),
  ("chr1 . CDS 3 6 . ? 0 ID=c", :strand),
  ("chr1 . CDS 3 6 . + . ID=c", :phase),
  ("chr1 . CDS 3 6 . + 3 ID=c", :phase),
  ("chr1 . CDS 3 6 . + 0 Name=dnaA", :nameless),
]

test "the first unreadable line is named" {
  for (line, problem) in unreadable {
    expect read_all(file_of(["# first", line, "also bad"])) fails Unreadable(found)
      and found == Unreadable { line: 2, problem }
  }
}

test "any names and exon read back" (reference: Text, id: Text, parent: Text, exon: Exon) {
  place = "{exon.start} {exon.end} . {exon.strand} {(3 - exon.phase) % 3}"
  listed = "ID={id.percent_encode()};Parent={parent.percent_encode()}"
  expect read_all(file_of(["{reference.percent_encode()} . CDS {place} {listed}"])) == [
    Line { number: 1, reference, attributes: Attributes { id, parents: Set.of([parent]) }, exon },
  ]
}
