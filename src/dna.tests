expect read_fasta(">chr1 a description\r\nacgT\r\n\r\nNNry \r\n") == "ACGTNNRY".bytes
expect read_fasta("ACGT") == "ACGT".bytes

test "a header that ends with CR hides nothing after it" {
  expect read_fasta(">chr1\rATG\rTAA\nCCC\n") == "ATGTAACCC".bytes
  expect read_fasta(">chr1\rACGT\r>chr2\nACGT") fails :second_sequence(3)
}

test "anything but one sequence of bases is refused" {
  expect read_fasta(each("", "\n", ">chr1\n")) fails :no_bases
  expect read_fasta(">chr1\nACGT\nAC{each("U", "-", " ", "*", "é")}T") fails :not_a_base(3)
  expect read_fasta(">chr1\nACGT\n>chr2\nACGT") fails :second_sequence(3)
  expect read_fasta(each(">chr1\n>chr2\nACGT", "ACGT\n>chr2\nACGT")) fails :second_sequence(2)
}

table Ending | text: Str {
  unix       | "\n"
  windows    | "\r\n"
  old_mac    | "\r"
}

type Width = Int where 1 <= it <= 6
type Layout = List<(Width, Ending)> where it.size >= 1

test "a sequence reads back however its lines end, and a second one is refused" (
  header_ending: Ending?,
  layout: Layout,
) {
  var text = header_ending.map(ending => ">chr1 wheat{ending.text}") else "", bases = ""
  for (width, ending) in layout {
    line = "GATTACA"[..width]
    bases.add(line)
    text.add("{line}{ending.text}")
  }

  expect read_fasta(text) == bases.bytes
  next_line = layout.size + if header_ending is none { 1 } else { 2 }
  expect read_fasta("{text}>chr2\nACGT") fails BadFasta.second_sequence(next_line)
}

test "any bytes are refused, or read as bases" (text: List<u8>) {
  bases = read_fasta(text) catch _ { return }
  expect bases.all(base => "ACGTRYSWKMBDHVN".bytes.has(base))
}

expect reverse_complement("ATGCC") == "GGCAT".bytes
expect reverse_complement("RYSWKMBDHVN") == "NBDHVKMWSRY".bytes
