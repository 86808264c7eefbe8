// Reference sequences, as one upper-case letter for each base.

// IUPAC's codes. Those after ACGT stand for a base that's uncertain.
const codes = ascii_set("ACGTRYSWKMBDHVN")

// The bases that a code may stand for, as IUPAC defines it.
pub spec fn meaning(code: u8) -> [u8] {
  match code {
    'A' | 'C' | 'G' | 'T' => [code]
    'R' => "AG"
    'Y' => "CT"
    'S' => "CG"
    'W' => "AT"
    'K' => "GT"
    'M' => "AC"
    'B' => "CGT"
    'D' => "AGT"
    'H' => "ACT"
    'V' => "ACG"
    'N' => "ACGT"
    else => []
  }
}

pub spec fn is_code(letter: u8) -> Bool { meaning(letter).size > 0 }

pub type BadFasta = no_bases | not_a_base(line: Int) | second_sequence(line: Int)

spec fn letters_on(line: [u8]) -> [u8] {
  if line.trim().starts_with(">") { [] } else { line.trim().map(letter => letter.upper_ascii()) }
}

// A line ends at any CR or LF, so a header never reaches past one.
spec fn letters_in(text: [u8]) -> [u8] { text.parts('\n').flat_map(part => letters_in_part(part)) }
spec fn letters_in_part(part: [u8]) -> [u8] { part.parts('\r').flat_map(line => letters_on(line)) }

// Reads one sequence in FASTA, with or without its header. Lower case, which marks repeats, is read
// as upper case.
pub fn read_fasta(text: [u8]) -> List<u8> {
  // **No base is lost, added or moved,** which would shift every exon after it.
  claim if succeeds { result == letters_in(text) }

  // The checks only know upper-case codes, and would miss a stop that's spelled in any other way.
  claim if succeeds {
    every base in result { is_code(base) }
  }

  var bases = List<u8>(), has_header = false, number = 0
  bases.reserve(text.size)
  for part in text.split('\n') {
    invariant bases + _rest.remaining().flat_map(later => letters_in_part(later))
      == letters_in(text)

    spec before = bases
    for raw in part.split('\r') {
      invariant bases + _rest.remaining().flat_map(line => letters_on(line))
        == before + letters_in_part(part)
      invariant every base in bases { is_code(base) }

      number += 1
      line = raw.trim()
      if line.starts_with(">") {
        if has_header or not bases.is_empty() { fail BadFasta.second_sequence(number) }
        has_header = true
        continue
      }

      upper = line.upper_ascii()
      if not upper.all(letter => codes.has(letter)) { fail BadFasta.not_a_base(number) }
      bases.extend(upper)
    }

    if part.ends_with("\r") { number -= 1 }  // CR LF ends just one line.
  }

  if bases.is_empty() { fail BadFasta.no_bases }
  bases
}

pub table complement(base: u8) -> u8 {
  'A'  => 'T'
  'T'  => 'A'
  'C'  => 'G'
  'G'  => 'C'
  'R'  => 'Y'
  'Y'  => 'R'
  'K'  => 'M'
  'M'  => 'K'
  'B'  => 'V'
  'V'  => 'B'
  'D'  => 'H'
  'H'  => 'D'
  else => base  // S, W and N
}

// A pairs with T and C with G, whichever base an uncertain one turns out to be.
spec fn pairs_with(code: u8, other: u8) -> Bool {
  meaning(code).has('A') == meaning(other).has('T')
    and meaning(code).has('T') == meaning(other).has('A')
    and meaning(code).has('C') == meaning(other).has('G')
    and meaning(code).has('G') == meaning(other).has('C')
}

// **The other strand.** A code's complement pairs with it, and nothing else does.
claim every code: u8, other: u8 {
  if is_code(code) { pairs_with(code, other) == (other == complement(code)) }
}

claim every base: u8 { complement(complement(base)) == base }

// Returns the same stretch as it's read on the other strand.
pub fn reverse_complement(bases: [u8]) -> List<u8> {
  claim result.size == bases.size
  claim every i in 0..bases.size { result[i] == complement(bases[bases.size - 1 - i]) }

  List.filled_by(bases.size, i => complement(bases[bases.size - 1 - i]))
}
