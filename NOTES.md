# Notes

## Open questions
The spec leaves these open. Each says what was decided.
- **Is half an interview saved?** No. It would need a third status beside answered and skipped, so
  an interview that ends early saves nothing.
- **May a household be interviewed again?** Not into the same folder, until its file is removed.
- **May a jump go backward?** No. Each question is put at most once to each member.

## Rules that must always hold
1. A script runs only after it has passed the check.
2. A script that passes never reads an answer that was skipped, and a refusal shows a path that
   skips it. That includes a read after a loop that ran zero times.
3. A script with a question that no path can reach is refused.
4. One member's answer never stands in for another's.
5. Saved results have every question for the household and for each member, marked as answered,
   with the answer that was given, or as skipped.
6. Only an answer that fits its question's type is accepted.
7. A household's saved results are never overwritten, or left half written.
