# Notes

## Open questions
- **What does a recheck change?** A model is accepted against the version that it names, and a
  version's bases never change, so checking that pair again could only give the same answer. The
  overnight recheck therefore uses the reference's newest version, and its verdict is kept beside
  the model's status and doesn't replace it.
- **Is the phase really not GFF3's?** The spec's phase is the coding length before the exon, modulo
  three, and that's what is checked. GFF3 writes 2 where the spec has 1, and 1 where it has 2.
- **Does a model need a start codon and a final stop?** The spec asks for neither, so a partial gene
  can be accepted.
- **Are there other genetic codes, or untranslated exons?** Stops are the standard code's, and every
  base of every exon is coding. A mitochondrial gene or a selenoprotein may be wrongly judged.

## Rules that must always hold
1. My model is never accepted if an exon's phase is wrong, if its coding length isn't a multiple of
   three, or if it has an in-frame stop before its last codon. A sound model is never rejected.
2. A rejection names the exon where the frame first breaks, along the strand.
3. "Accepted" means that every check passed against the reference version that the model names,
   whatever has happened to that reference since.
4. After a reference is updated, every model on it is rechecked overnight, even if the server
   restarts.
5. My search never shows a model from a project that I don't belong to.
6. Once I've ended my other sign-ins, nobody can use one of them, and my own goes on.
