# Notes

## Rules that must always hold
1. My model is accepted exactly when it's sound on the reference version that it names, whatever has
   happened to that reference since. It's sound if it lies within the reference, every exon's phase
   is right, its coding length is a multiple of three, and it has no in-frame stop before its last
   codon.
2. A rejection names the exon where the frame first breaks, along the strand.
3. After a reference is updated, every model on it is rechecked overnight, even if the server
   restarts.
4. My search never ignores a parameter that has a value, and never shows a model from a project that
   I don't belong to.
5. Nobody is given a role before they have accepted their invitation.
6. Once a sign-in has been ended or a member removed, they're refused on every copy. Nothing more of
   theirs is saved, and they see nothing newer, however early their request began. If I end my other
   sign-ins, my own goes on. No import can hold off an ending or a change of members: each succeeds
   within 10 s, and an import that it cuts off is saved whole before the reply or not at all.

   The exception is a sign-in that expires, or gives way to a 21st. That doesn't wait for a write
   that's being saved, so the write can be saved just afterward.
7. An upload that gets 201 without `older=true` is that reference's newest version as it's stored,
   even if others are being uploaded at the same time.
8. Only the admin can withdraw an upload. That takes away the one version, and never another version
   or anyone's model. A withdrawal that's refused changes nothing.
9. An import saves all of its new models or none, even if the server stops partway. A dry run or a
   refusal saves none. If I send the same file twice, in a row or at once, each model is saved once.
10. An imported model gets the verdict that the same exons, with our phases, get when submitted
    alone.
11. Two transcript lines with one ID never become one model.

## Other rules
### Models
- A submission gets 201 even if its model is rejected. A revision is a new model.
- A submission's reply has no `recheck`, even if it's a repeat that comes after one.
- In one exon, a wrong phase comes before a stop, and a stop before leftover bases.
- A stop that spans a junction is in the exon that completes it. Leftover bases are the last exon's
  fault. They aren't a codon, so a stop that only they follow isn't early.
- A submission gets 400 and isn't saved if it has no exons, has them on both strands or overlapping,
  has more than 5,000 exons or 1,000,000 coding bases, or names a version that doesn't exist.

### References and rechecks
- A reference may have 256 million bases, in an upload of up to 270 MB. That holds any human
  chromosome, but not the largest plants'.
- References are shared by all projects. A version is a whole number from 1. Any value of `older`
  but exactly `true` counts as not given.
- A model that's submitted against an older version is rechecked the next night too. If the server
  is down at 02:00, the rechecks start when it's back.
- When a withdrawal removes a model's recheck, an earlier one doesn't come back.
- If a version is withdrawn between a model's check and its save, the model is checked again with
  what's there now. If it's already being saved, the withdrawal waits, for up to ten minutes.

### People
- A role is held in one project. An annotator's search finds only their own models, and whoever
  leaves a project loses sight of theirs. The admin sees no project without belonging to it.
- A curator may add anyone who has accepted their invitation. A role that an invitee already has
  can't be changed until they accept.
- On each copy, a project's members are changed one at a time. The rest wait, and get 503 after five
  minutes.
- An invitation works once, within a week. A sign-in lasts 30 days, someone's 21st ends their least
  recently used, and a new password ends them all.

### Parameters and repeats
- A search or an import names an unknown parameter before any bad value. One with no name, as in
  `?=x`, gets 400 with no `field`. Other routes ignore parameters that they don't know.
- An import's `dry_run` gets 400 if it's empty or repeated.
- Imports and withdrawals ignore an `Idempotency-Key`, so a withdrawal that's sent again takes away
  whatever has that number by then.

### Imports
- A file's 20 MB are 20,000,000 bytes, with any FASTA. An exon counts toward the other limits once
  for each model that it's in. Their 413 comes after an unreadable line, and before a refused model.
- In GFF3, a line of only spaces or tabs is blank, and a bare CR ends no line. Coordinates are plain
  digits, from 1 to 2,000,000,000.
- Column 1, `ID`, `Parent` and `Name` have to decode to UTF-8, on any line. Nothing else is decoded,
  so `Note=50%` is fine. A model whose gene, transcript or reference has a NUL is refused.
- If a model's transcript has a reused ID, its refusal says that, whatever else is wrong with it.
- Spaces before an attribute's tag are skipped. A line's first `ID` and `Name` count, and all of its
  parents, each once. An empty value is still a value, so a model that `Parent=` or `Name=` leaves
  with an empty transcript or gene is refused.
- An import that's cut off gets 401 if its sign-in was ended, and 404 if its sender was removed. One
  whose sender only gets another role goes on.
- One person's imports take their turns to save in no set order, and even in different projects.
- Each copy of the server runs four imports at once. Any more wait, and get 503 after five minutes.
