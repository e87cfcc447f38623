# Notes

## Open questions
The spec leaves this open. The line says what was decided.
- **Is a tab after `/fix` a space?** Yes, as is any white space that's dropped around an answer.
  Otherwise a correction that looks right would be turned away as the open question's reply.

## Rules that must always hold
1. A script runs only after it has passed the check.
2. A script that passes never reads an answer that was skipped, and a refusal shows a path that
   skips it, for each of its first 20 bad reads. That includes a read after a loop that ran zero
   times. Giving up never hides a bad read that was found.
3. A script with a question that no path can reach is refused. Here a `sum`, or a test of several
   answers such as `count(works) <= size`, may come out either way if its range allows. So a
   question that only an impossible outcome of one leads to may pass, subject to rule 8. A question
   that a household can reach is never called unreachable.
4. One member's answer never stands in for another's.
5. Saved results have every question for the household and for each member, marked as answered,
   with the answer that was given, or as unknown, refused or skipped, each just as it happened. A
   corrected reply is saved as it was last corrected.
6. Only an answer that fits its question's type, or a code that the question allows, is accepted.
   No saved text begins with a slash, or has a control character other than a tab.
7. A household's saved results are never overwritten, or left half written.
8. A question that no household can be asked never goes unmentioned when `check` passes its script.
9. A path that supposes nothing is one that a real household takes, with the answers shown.
10. A script that passes never uses an unknown or refused reply as a value, for any household.
11. A corrected reply fits its question, and is saved under the question and member that it names.
12. A correction that's turned away changes nothing.
13. Corrected or not, the saved replies are to just the questions that the script asks of a
    household that replies so.

## Other rules
- A household can be interviewed again into the same folder only once its file is removed.
- A mistake of syntax, names or types is reported alone. Bad reads and unreachable questions are
  all reported together, with one bad read for each statement and question.
- The "too tangled" line comes last, even if a bad read is further down the same loop. If the check
  has tried two ways, the report is that of the one that got further.
- The path to a bad read that only comes after another supposes the earlier answer ("suppose a = 1,
  though it wasn't asked", or "though it was refused"), and works out any sums from it. That alone
  brings no caution. Where a household is searched for, one without the earlier read gets a few
  tries.
- A path with the caution counts as supposing something, even with no "suppose" line. That happens
  when no household is found and the doubtful test is in the reading line itself.
- Only a statement's first bad read of a question is searched for. If that one is impossible, the
  path keeps its caution, though a later one may be real.
- A bare `{` in the words after a bar, as in `{name|member {member}}`, is a mistake in the script.
- A bar may follow a question that allows neither reply. Its words are never shown.
- A `say` or a jump that no path reaches is allowed.
- A script needs at least one question. Labels and questions share their names, and a keyword can't
  be one. Numbers in a script fit in 64 bits, and an expression nests at most 200 deep.
- Scripts and answer files are UTF-8, with or without a byte-order mark or CR LF. One that has a CR
  with no LF right after it is refused before any question, at the line of the first such CR.
- Spaces around an answer are dropped, and an option is saved as the script spells it.
- A prompt or an echoed answer shows U+FFFD for a line break, a direction override, or any control
  character but a tab. An answer that fits is still saved as it was typed.
- The control characters are U+0000 to U+001F and U+007F to U+009F. One that's white space is
  dropped from either end of a text like a space. A text with both a slash in front and a control
  character gets the complaint about the slash.
- In an answer file, only a whole line can be a comment, since a text may have a `#` in it.
- A correction with an unfit reply gets that complaint, even if its question hasn't been asked. One
  that isn't UTF-8 is turned away.
- After a correction, a `say` that has been shown isn't shown again just because its words would now
  differ. A correction that ends the interview saves it at once, so it can't be taken back.
- If the `members` question is skipped, the results have no members.
- A household's id can't be empty, begin with a dot or have a slash. It has to be UTF-8, with no
  control character or U+FEFF, and no Unicode white space at either end. Otherwise it's used as it's
  given, and isn't normalized, so two spellings of `Ménage` are two households. The folder is made
  if it's missing.
- Piped input is read to its end before anything is saved. Blank lines after the last answer are
  ignored.
