// Reference sequences, as one upper-case letter for each base.

// IUPAC's codes. Those after ACGT stand for a base that's uncertain.
const codes = ascii_set("ACGTRYSWKMBDHVN")

pub type BadFasta = no_bases | not_a_base(line: Int) | second_sequence(line: Int)

// Reads one sequence in FASTA, with or without its header. Lower case, which marks repeats, is read
// as upper case.
pub fn read_fasta(text: [u8]) -> List<u8> {
  var bases = List<u8>(), has_header = false, number = 0
  bases.reserve(text.size)
  for raw in text.split('\n') {
    number += 1
    line = raw.trim()
    if line.starts_with(">") {
      if has_header or not bases.is_empty() { fail BadFasta.second_sequence(number) }
      has_header = true
      continue
    }

    upper = line.upper_ascii()
    if not upper.all(letter => codes.has(letter)) { fail BadFasta.not_a_base(number) }
    bases.extend(upper)
  }

  if bases.is_empty() { fail BadFasta.no_bases }
  bases
}

table complement(base: u8) -> u8 {
  'A'  => 'T'
  'T'  => 'A'
  'C'  => 'G'
  'G'  => 'C'
  'R'  => 'Y'
  'Y'  => 'R'
  'K'  => 'M'
  'M'  => 'K'
  'B'  => 'V'
  'V'  => 'B'
  'D'  => 'H'
  'H'  => 'D'
  else => base  // S, W and N
}

claim every base: u8 { complement(complement(base)) == base }

// Returns the same stretch as it's read on the other strand.
pub fn reverse_complement(bases: [u8]) -> List<u8> {
  claim result.size == bases.size
  claim every i in 0..bases.size { result[i] == complement(bases[bases.size - 1 - i]) }

  List.filled_by(bases.size, i => complement(bases[bases.size - 1 - i]))
}
