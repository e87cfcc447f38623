# Reviews

## 2027-01-07, at 4d333c0
One bug, in the cost of a refusal on a large script. No wrong verdict, wrong saved answer or panic
was found.

### Bug: one mistake in a large script costs 7 GB of memory, and prints 1.7 GB
The script has 3,002 questions for up to 30 members, and one mistake. Line 3 skips the names of
members after the 20th, and the later prompts quote `{name}`.

    {
      printf 'ask size members 1..30 "?"\nfor each member\nif member > 20 next\nask name text "?"\nend\n'
      for s in $(seq 100); do
        echo 'for each member'
        for b in $(seq 10); do
          k=${s}_$b
          printf 'ask w%s yes/no "{name}"\nif not w%s goto k%s\n' $k $k $k
          printf 'ask p%s number 0..9999 "{name}"\nask y%s text "{name}"\nk%s:\n' $k $k $k
        done
        echo end
      done
    } > big.survey
    tmp/main check big.survey 2>&1 | wc

**The right answer** is a refusal that an author can read, in seconds. README.md says that "3,000
questions for 30 members take a second or two", and that a check takes "up to 1.5 GB". Without
line 3, this script passes in 0.1 seconds and 36 MB.

**What it did:** it printed nothing for about 20 seconds, grew to 7 GB, and then refused the
script with 67 million lines, or 1.7 GB. That's more memory than many laptops have free. With
`member > 10` it took over 3 GB. That one is quick at 302 questions, but prints 384,200 lines.

### Gaps for the owner to decide
Each was seen, and each is as README.md or NOTES.md says.
1. **`/fix` turns away a slip that decided a jump, even if it's noticed at once.** In
   examples/household.survey, answer `y` to "have a job?", and type `/fix works[1] = no` at the very
   next prompt. It "would change the questions asked so far", though no reply would be lost. The
   same goes for `/fix consent = no`, and for a forgotten member once the first loop has ended. The
   interviewer has to start again or save a wrong answer. The ticket lists no such refusal.
2. **A correction can pass over a `say` without a word.** With `if age >= 18 goto health` before
   `say "A guardian must be present."`, type 41, and then `/fix age = 14` at `health`. It's taken,
   and the warning is never shown.
3. **A mistyped command at a `text` prompt is saved as that question's answer.** So it goes with
   `/fixname = Ann`, and with `/refuse`, which is saved as answered and not as refused. Arrow keys
   are saved too, as escape codes. If it was the last question, it can't be corrected.
4. **An everyday block of about 20 items is "too tangled".** Ask of each of 21 kinds of income
   whether there is any, and if so how much (`or refused`). Then
   `refused(a1) or refused(a2) or …` gets the script refused, after several seconds. README.md's
   cure for pairs works, but its example doesn't look like this, and the message only says to
   simplify or "allow fewer members", in a script that has none. Fifteen `any` tests joined by
   `and`, for 20 members, are refused too, and README.md doesn't list that way.

### What was tried
- About 20,000 random scripts, against a separate model that tries every household: verdicts,
  unreachable questions, warnings, and the path of a lone bad read that supposes nothing. The 6,500
  that passed were run with random replies and corrections, from a pipe and from a file, and what
  they said and saved was compared. Nothing differed.
- `/fix` at a real terminal: sizes up and down, codes, open and skipped questions, bad names, bytes
  that aren't UTF-8, and Ctrl-D.
- About 900 control, space and other characters, in an answer and after `/fix`; `#`, bars and braces
  in texts; options that are spelled like keywords; 64-bit limits; and deep nesting.
- Ids of up to 300 bytes, links, pipes in place of files, a folder that's removed or replaced during
  an interview, full or closed output, and eight runs of one household at once.
- About 200 realistic or large scripts, with up to 999 members or 50,000 questions, for time and for
  false refusals.
