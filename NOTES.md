# Notes

## Rules that must always hold
1. A script runs only after it has passed the check.
2. A script that passes never reads an answer that was skipped, or uses an unknown or refused reply
   as a value, for any household. That includes a read after a loop that ran zero times.
3. A refusal shows a path to each of its first 20 bad reads, and giving up never hides a bad read
   that was found. A path that supposes nothing is one that a real household takes, with the answers
   shown.
4. A question that no household can be asked never goes unmentioned. Its script is refused if no
   path reaches it. If a path does, but only by an impossible outcome of a `sum` or of a test of
   several answers, the script may pass, and `check` warns of it. A question that a household can
   reach is never called unreachable.
5. One member's answer never stands in for another's.
6. A reply or a correction is accepted only if it fits its question's type, or is a code that the
   question allows. No saved text begins with a slash, or has a control character other than a tab.
7. Saved results have every question for the household and for each member, marked as answered,
   with the answer that was given, or as unknown, refused or skipped, each just as it happened. A
   correction replaces the reply of the question and member that it names, and the last one is
   saved. Corrected or not, the replies are to just the questions that the script asks of a
   household that replies so.
8. A correction that's turned away changes nothing.
9. A household's saved results are never overwritten, or left half written.

## Other rules

### Scripts
- A script needs at least one question. Labels and questions share their names, and a keyword can't
  be one. Numbers in a script fit in 64 bits, and an expression nests at most 200 deep.
- A `say` or a jump that no path reaches is allowed.
- A bar may follow a question that allows neither reply, and its words are then never shown. A bare
  `{` in the words after a bar, as in `{name|member {member}}`, is a mistake.
- Scripts and answer files are UTF-8, with or without a byte-order mark or CR LF. One that has a CR
  with no LF right after it is refused before any question, at the line of the first such CR.

### Reports
- A mistake of syntax, names or types is reported alone. Bad reads and unreachable questions are
  all reported together, in the order of their lines, with one bad read for each statement and
  question.
- If the check gives up after trying two ways, the report is that of the one that got further.
- The path to a bad read that only comes after another supposes the earlier answer ("suppose a = 1,
  though it wasn't asked", or "though it was refused"), and works out any sums from it. That alone
  brings no caution. Where a household is searched for, one without the earlier read gets a few
  tries.
- A path with the caution counts as supposing something, even with no "suppose" line. That happens
  when no household is found and the doubtful test is in the reading line itself.
- Only a statement's first bad read of a question is searched for. If that one is impossible, the
  path keeps its caution, though a later one may be real.

### Replies and corrections
- Spaces around an answer are dropped, and an option is saved as the script spells it.
- The control characters are U+0000 to U+001F and U+007F to U+009F. One that's white space is
  dropped from either end of a text like a space. A text with both a slash in front and a control
  character gets the complaint about the slash.
- A prompt or an echoed answer shows U+FFFD for a line break, a direction override, or any control
  character but a tab. That doesn't change what's saved.
- In an answer file, only a whole line can be a comment, since a text may have a `#` in it.
- Piped input is read to its end before anything is saved. Blank lines after the last answer are
  ignored.
- A tab after `/fix` is a space, as is any white space that's dropped around an answer.
- A reply or a correction that isn't UTF-8 is turned away. A correction with an unfit reply gets
  that complaint, even if its question hasn't been asked.
- After a correction, a `say` that has been shown isn't shown again just because its words would now
  differ. A correction that ends the interview saves it at once, so it can't be taken back.

### Households
- A household's id can't be empty, begin with a dot or have a slash. It has to be UTF-8, with no
  control character or U+FEFF, and no Unicode white space at either end. Otherwise it's used as it's
  given, and isn't normalized, so two spellings of `Ménage` are two households.
- The folder for the results is made if it's missing.
