# Reviews

## 2027-01-07, at c566c8e
A second review of the same code, which looked where the one below didn't. One bug, in a refusal of
a long script. No unsafe script passed, and no wrong path, wrong saved answer or panic was found.

### Bug: a bad read in a long script is refused as "too tangled", and isn't shown
The script has 634 questions for up to 30 members, and one mistake. Line 5 skips the name of a
member who's away, and the prompts from line 10 on quote `{name}`.

    {
      printf 'ask size members 1..30 "?"\nfor each member\nask age number 0..120 "?"\n'
      printf 'ask home yes/no "?"\nif not home next\nask name text "?"\nend\n'
      for s in $(seq 30); do
        printf 'for each member\nif age < %s next\n' $s
        printf 'ask go%s yes/no "{name}"\nif not go%s stop\n' $s $s
        for q in $(seq 20); do printf 'ask q%s_%s text "{name}"\n' $s $q; done
        echo end
      done
    } > long.survey
    tmp/main check long.survey

**The right answer** names the read of `name` on line 10, with a path that skips it. SPEC.md says
that the checker "shows the author such a path", and so does rule 2 in NOTES.md. The script isn't
too tangled in itself: without line 5 it passes, and its first 107 lines alone get the right report.

**What it did:** it printed only `long.survey:710: the paths are too tangled to check: simplify the
conditions, or allow fewer members`. Nothing is wrong with line 710, and the author isn't told that
the script has a mistake at all.

The same happens to `long_script 30 30` from test/large.sh, which passes in 0.4 seconds. Add
`or unknown` to `age`, and it's "too tangled" at line 1315, though the first bad read is on line 7.

### Gaps for the owner to decide
Each was seen, and README.md allows for each in general terms.
1. **A running total makes a safe six-line loop "too tangled" at 18 members.** It passes at 17, and
   the example survey allows 20. README.md doesn't list this way to reach the limit.

       ask size members 1..18 "?"
       for each member
         ask age number 0..120 "?"
         if age < 15 next
         ask pay number 0..9999 "?"
         if sum(pay where answered(pay)) > 5000 stop
       end

   It passes with 99 members if children jump to the test of the sum, and not to `next`, but nothing
   tells an author that. A `goto` out of the loop once a `count` reaches an earlier answer, such as
   the number of earners, is also refused at 20 members.
2. **"3,000 questions for 30 members take a second or two" depends on the script.** The bug's
   script, without line 5 and with 40 sections, is safe and has 844 questions. It's refused as too
   tangled, in none of the listed ways: its `stop`s depend only on a member's own answers.
3. **An everyday time-use check gets a false warning.** For each of 1..20 members, ask `work`,
   `sleep` and `other`, each 0..24, and stop if `work + sleep + other != 24` or `sleep < 4`. After
   the loop, stop if `sum(work) < 100 or sum(other) < 50`. The next question gets "found no
   household", though nine members who answer 12, 4 and 8 are asked it.
4. **A pasted text can be saved wrongly at a terminal, without a word.** Its second line answers the
   next question before that's shown, and any lines after the last answer are ignored. A line of
   over 4,095 bytes is cut to that by the terminal, and saved as answered.

### What was tried
- 15,000 random scripts, with up to 8 members, 64-bit ranges and often several bad reads. Their
  18,000 paths with no caution, of which 5,400 suppose an earlier answer, were replayed in a separate
  model, with random values for the answers left out. Each led to its read by the steps shown.
- About 100 scripts with running totals, quotas, consistency checks or a `stop` in each section,
  many of them with and without one mistake, for time, memory and the report.
- Every Unicode character but LF in one answer: as it's saved, as a `say` shows it, and in the JSON
  that's printed after a failed save. Also odd spellings of numbers, and a byte-order mark in a pipe.
- Options repeated, reordered or joined by `=`; folders named with `..`, `.`, links or bytes that
  aren't UTF-8; and a save that hits a limit on file size, followed by a second try.
- At a terminal: suspending, resizing, signals, non-blocking input, piped output and pasted text.
- Not tried: a folder's permissions, since this review ran as root.

## 2027-01-07, at 4d333c0
One bug, in the cost of a refusal on a large script. No wrong verdict, wrong saved answer or panic
was found.

### Bug: one mistake in a large script costs 7 GB of memory, and prints 1.7 GB
The script has 3,002 questions for up to 30 members, and one mistake. Line 3 skips the names of
members after the 20th, and the later prompts quote `{name}`.

    {
      printf 'ask size members 1..30 "?"\nfor each member\nif member > 20 next\nask name text "?"\nend\n'
      for s in $(seq 100); do
        echo 'for each member'
        for b in $(seq 10); do
          k=${s}_$b
          printf 'ask w%s yes/no "{name}"\nif not w%s goto k%s\n' $k $k $k
          printf 'ask p%s number 0..9999 "{name}"\nask y%s text "{name}"\nk%s:\n' $k $k $k
        done
        echo end
      done
    } > big.survey
    tmp/main check big.survey 2>&1 | wc

**The right answer** is a refusal that an author can read, in seconds. README.md says that "3,000
questions for 30 members take a second or two", and that a check takes "up to 1.5 GB". Without
line 3, this script passes in 0.1 seconds and 36 MB.

**What it did:** it printed nothing for about 20 seconds, grew to 7 GB, and then refused the
script with 67 million lines, or 1.7 GB. That's more memory than many laptops have free. With
`member > 10` it took over 3 GB. That one is quick at 302 questions, but prints 384,200 lines.

### Gaps for the owner to decide
Each was seen, and each is as README.md or NOTES.md says.
1. **`/fix` turns away a slip that decided a jump, even if it's noticed at once.** In
   examples/household.survey, answer `y` to "have a job?", and type `/fix works[1] = no` at the very
   next prompt. It "would change the questions asked so far", though no reply would be lost. The
   same goes for `/fix consent = no`, and for a forgotten member once the first loop has ended. The
   interviewer has to start again or save a wrong answer. The ticket lists no such refusal.
2. **A correction can pass over a `say` without a word.** With `if age >= 18 goto health` before
   `say "A guardian must be present."`, type 41, and then `/fix age = 14` at `health`. It's taken,
   and the warning is never shown.
3. **A mistyped command at a `text` prompt is saved as that question's answer.** So it goes with
   `/fixname = Ann`, and with `/refuse`, which is saved as answered and not as refused. Arrow keys
   are saved too, as escape codes. If it was the last question, it can't be corrected.
4. **An everyday block of about 20 items is "too tangled".** Ask of each of 21 kinds of income
   whether there is any, and if so how much (`or refused`). Then
   `refused(a1) or refused(a2) or …` gets the script refused, after several seconds. README.md's
   cure for pairs works, but its example doesn't look like this, and the message only says to
   simplify or "allow fewer members", in a script that has none. Fifteen `any` tests joined by
   `and`, for 20 members, are refused too, and README.md doesn't list that way.

### What was tried
- About 20,000 random scripts, against a separate model that tries every household: verdicts,
  unreachable questions, warnings, and the path of a lone bad read that supposes nothing. The 6,500
  that passed were run with random replies and corrections, from a pipe and from a file, and what
  they said and saved was compared. Nothing differed.
- `/fix` at a real terminal: sizes up and down, codes, open and skipped questions, bad names, bytes
  that aren't UTF-8, and Ctrl-D.
- About 900 control, space and other characters, in an answer and after `/fix`; `#`, bars and braces
  in texts; options that are spelled like keywords; 64-bit limits; and deep nesting.
- Ids of up to 300 bytes, links, pipes in place of files, a folder that's removed or replaced during
  an interview, full or closed output, and eight runs of one household at once.
- About 200 realistic or large scripts, with up to 999 members or 50,000 questions, for time and for
  false refusals.
