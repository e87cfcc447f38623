# survey

`survey` is for people who write household questionnaires and conduct the interviews. A script lists
the questions, repeats some for each member, and skips those that don't apply. Such skips are easy
to get wrong, so `survey` refuses a script if a question can never be reached, or if it could use an
answer that was skipped. Its saved results always tell a skipped question from an answered one.

## A first interview
Build the program with `stet release -o out/survey`. This script is in examples/short.survey:

    ask size members 1..20 "How many people live here?"
    for each member
      ask age number 0..120 "How old is member {member}?"
      if age < 15 next  # Children skip the question about pay.
      ask pay number 0..9999 or refused "What do they earn in a month?"
    end
    say "The household earns at least {sum(pay where answered(pay))}."

Check the script, and then interview a household. You type what follows each `>`.

    $ out/survey check examples/short.survey
    examples/short.survey: ok, 3 questions
    $ out/survey run examples/short.survey --household H1 --out results
    How many people live here? (a whole number from 1 to 20)
    > 2
    How old is member 1? (a whole number from 0 to 120)
    > 34
    What do they earn in a month? (a whole number from 0 to 9999) [/refused]
    > 2100
    How old is member 2? (a whole number from 0 to 120)
    > 9
    The household earns at least 2100.
    Saved results/H1.json

The file results/H1.json now holds this, with more line breaks:

    {"household": "H1",
     "answers": {"size": {"status": "answered", "value": 2}},
     "members": [
       {"member": 1, "answers": {"age": {"status": "answered", "value": 34},
                                 "pay": {"status": "answered", "value": 2100}}},
       {"member": 2, "answers": {"age": {"status": "answered", "value": 9},
                                 "pay": {"status": "skipped"}}}]}

When a script could read a missing answer, the checker shows a path on which it does:

    $ out/survey check examples/mistakes.survey
    examples/mistakes.survey:8: `job` may have no answer here, as on this path:
      line 2: size = 1
      line 3: member 1 begins
      line 4: age[1] = 0
      line 5: goto school
      line 8: reads job[1], which wasn't asked
    examples/mistakes.survey:10: no path reaches `secret`: every path that gets to line 9 turns away there
    examples/mistakes.survey:12: `age` may have no answer here, as on this path:
      line 2: size = 0
      line 3: the loop has no members left
      line 12: reads age[1], which wasn't asked

A longer script is in examples/household.survey. To take its answers from a file, add
`--answers examples/household.answers` when you run it.

## What's proved, and what's only tested
The proofs begin with the parsed script, whose meaning is given in src/semantics.stet. These things
are proved, for every script and household:
- **A script that passes never reads a skipped answer, or uses an unknown or refused reply as a
  value.** That includes loops, and what follows one that ran zero times. No question is put until
  the script has passed.
- A question that some household would be asked is never called unreachable. When the checker
  searches for a household that's asked a question, it only accepts a real one.
- An interview has replies to just the questions that the script asks of that household, with or
  without corrections. It asks them in order, and only finishes at the script's end.
- Each number and condition is worked out rightly, from the answers of the members that it names.
- A reply is accepted just if it fits its question, and it's kept as what was typed, for the
  question and the member being asked. No saved text begins with a slash, or has a control character
  other than a tab.
- A correction fits its question and replaces just one reply. One that's turned away changes none.
- The only file that's written is a finished interview's results. It has the household's id, the
  right number of members, and every question as answered, unknown, refused or skipped. Once an
  interview has begun, the run only exits with 0 if it has been saved.

The proofs rely on a few rules that are checked for each script, such as that jumps go forward and
loops don't nest. If the parser let a script break one, the program would panic.

The rest is only tested, partly by comparing the program with a plain model on 3,000 random scripts:
- The checker refuses no more than this page says, finds the unreachable questions, prints real
  paths, and keeps its bad reads when it gives up. One that refused everything would meet the
  proofs.
- `check` warns of each question that no household is asked, and its search usually finds a
  household where there is one.
- Scripts, answer files, ids and the names in corrections are read as described, each reply is
  passed to the open question, and each prompt and `say` is shown rightly.
- A correction is only turned away for the reasons below, and the right `say`s follow it.
- The results go to `FOLDER/ID.json`, are never overwritten or left half written, and are printed if
  they can't be saved.
- The checker and the runner come to an end, and don't panic.

## Reference

### The language
There's one statement to a line, and `#` begins a comment. A name or an option is an ASCII letter
followed by letters, digits and `_`.

| Statement | What it does |
|-|-|
| `ask NAME TYPE "prompt"` | Asks the household, or inside a loop, the current member. |
| `say "text"` | Shows a text. |
| `for each member` … `end` | Repeats for members 1, 2 and so on. Loops don't nest, and all go through the same members. |
| `LABEL:` | Marks a place to jump to. |
| `goto NAME` | Jumps forward to a label or a question. It may leave a loop, but not enter one. |
| `next` | Goes on to the next member. |
| `stop` | Ends the interview. The remaining questions are saved as skipped. |
| `if CONDITION` and then `goto NAME`, `next` or `stop` | Jumps only if the condition is true. |

| Type | Answer |
|-|-|
| `number LOW..HIGH` | A whole number in that range, both ends included. |
| `members LOW..HIGH` | The same, and it sets how many members there are, up to 999. A script has at most one. |
| `yes/no` | `yes`, `no`, `y` or `n`, in either case. |
| `one of A, B, C` | One of those words, in either case. |
| `text` | Anything but a blank. Once trimmed, it can't begin with `/`, or have a control character other than a tab. It can be shown, but not compared. |

| Expression | Meaning |
|-|-|
| `age` | The household's answer, or the current member's. |
| `age[1]` | That member's answer. |
| `member` | The current member's number. |
| `answered(pay)` | Whether it has a value so far. |
| `unknown(pay)`, `refused(pay)` | Whether that was its reply, which the question has to allow. |
| `asked(pay)` | Whether it has been answered, unknown or refused so far. |
| `+ -`, `== != < <= > >=`, `( )` | Exact arithmetic, and comparisons of numbers. |
| `tenure == rent`, `tenure != rent` | A test for an option. A `yes/no` answer is a condition by itself. |
| `not`, `and`, `or` | `and` and `or` only read their right side if they need it. |
| `count(C)`, `any(C)`, `all(C)`, `sum(N)`, `sum(N where C)` | These take each member in turn as the current one. They read `C` for all of them, and `N` for those who pass. With no members, they give 0, no, yes and 0. None can be inside another. |

`answered`, `unknown`, `refused` and `asked` never read an answer, and the last three can still be
used as names. Loops, `count`, `any`, `all` and `sum` read the `members` answer. A text can quote
any expression in `{braces}`, which reads it. Write `\"`, `\{` and `\\` for those characters.

### Not knowing, and refusing
After its type, any question but the `members` one may have `or unknown`, `or refused` or both. Its
prompt then lists the codes that it allows, `/unknown` and `/refused`. A code is typed as the whole
answer, in either case, and can be shortened to `/u` or `/r`. One that isn't allowed doesn't fit,
even as a text.

These replies have no value, so reading one is like reading a skipped answer. `sum(pay)` is refused
unless something like `all(answered(pay))` guards it.

In a text, `{name|this person}` shows the answer, or the words after the bar if it was unknown or
refused. It's still a bad read if the question may have been skipped. Only a question's name, such
as `name` or `pay[1]`, can come before the bar. The words may be empty, and quote nothing. They have
the usual escapes, and `\}` for a closing brace.

### Answers and results
At a terminal, an answer that doesn't fit is asked for again. Piped input has one answer to a line,
and a bad, missing or extra line ends the run. A file for `--answers` has lines such as `size = 2`
and `age[1] = 34`, in any order, and has to answer just the questions that get asked. Nothing is
saved unless the interview finishes.

If `FOLDER/ID.json` is already there, or the folder is read-only, the run is refused before any
question. The other two statuses in the file are `unknown` and `refused`, and it has no members if
their number wasn't asked. If the save fails, the JSON is printed on standard error.

The exit code is 1 if the script, the answers or the household are refused, 2 for a wrong option or
a file that can't be read, and 3 if something can't be written.

### Correcting a reply
At any prompt, at a terminal or in a pipe, a line such as `/fix age[1] = 34` replaces an earlier
reply with a value or a code. `/fix` may be in either case. From then on, prompts, conditions and
the results use the new reply. Answer files have no corrections, and there are none after the last
answer.

The interview goes on from the last question that has a reply. It shows each `say` after that
question, unless it has already been shown for that member since the question was first replied to.
Then it asks the next question, which needn't be the one that was open, or it ends and saves.

A correction is turned away, like an answer that doesn't fit, if its name or reply is wrong or its
question has no reply yet. **It's also turned away if it would change the questions asked so far.**
With the new reply, the script has to ask all the questions that have replies before any other. So
an age of 9 can only become 34 until a question after the skipped one has a reply, and a new size
can't drop a member who has one. For such a correction, start the household again.

### Reports
A path leaves out the answers that no condition has tested, unless one could be unknown or refused
and has been read. It shows a text as `some text`, and a code as `/unknown` or `/refused`. Only the
first 20 bad reads get a path, and each later one gets a line that ends in "(path not shown)".

The checker follows every household size, and each member separately. It's **exact** for options,
`yes/no` answers, `answered`, `unknown`, `refused`, `asked`, `member`, `any` and `all`, for one
answer or one `count` compared with a fixed number, and for any mix of those. So it knows that
`age >= 18 and works` is safe if only those under 15 skipped `works`.

## Limits

### The checker doesn't relate different quantities
A `sum`, or a test of several answers such as `a < b` or `count(works) == size`, is a quantity of
its own. The checker knows its range, and that `a < b` is the opposite of `b <= a`, but not how it
follows from its parts. So it refuses this safe script:

    ask a number 0..9 "A?"
    ask b number 0..9 "B?"
    if a < b goto done
    ask c yes/no "C?"
    done:
    if a == 9 and c stop

When a path goes through such a test, the checker searches for a real household that takes it, and
shows that household's answers. If it finds none, as here, the path supposes how the condition comes
out, with a caution that it may be impossible. To get past the refusal, repeat the condition that
did the skipping (`a >= b and c`), or write `answered(c) and c`.

Likewise, a question passes if only an impossible path leads to it, as after
`if count(works) <= size stop`. It's then **in doubt,** as is any question for which no household is
found. `check` warns of each on standard error, in the script's order, and still exits with 0:

    s.survey:7: warning: found no household that is asked `help`
    s.survey: ok, 4 questions, 1 in doubt

A refused script gets no warnings, and `run` prints none.

### The search can miss a household
It stops after 30 million steps for the whole script, which take a second or two, or after 80 tries
for one question or read. It can miss even an everyday household, and so warn wrongly. One such
script has `work + sleep + other != 24` for each of 20 members, and then tests two sums. A script
always gets the same report, and the search never changes whether it passes.

### The check gives up on a tangled script
It gives up after 20 million steps, which take 4 to 8 seconds and about 1.5 GB at most, or at a
chain of over 4,000 tests. If a loop tests a `sum`, or compares a `count` with an answer, it tries
two ways, which takes about twice as long. It then refuses the script, with the bad reads that it
had found, no unreachable questions, and a last line that says "too tangled".

The work depends on the conditions more than on the length. 3,000 questions for 30 members take a
second or two if their jumps mostly skip a few questions or a section. So does a loop of 30 that's
left on a running total. These are the known ways to reach the limit:
- Each unrelated `stop` that depends on both the household's answers and the members', or that's
  like `if not any(works) stop`, can double the work. About ten are the limit, or seven that are on
  running totals, in sections that a household may skip.
- So can each `any` that's joined to others by `and`. About 14 are the limit, for 20 members.
- So can each pair in `has_tv and tv_works or has_car and car_works`, and each follow-up in
  `refused(tv_cost) or refused(car_cost)`. About 19 are the limit, or 15 inside an `any`. To get
  past it, test each follow-up as soon as it's asked, even by a jump to the next line.
- Each loop that a member's answer or a running total can `stop` makes the later ones more work. For
  30 members, about 30 such loops are the limit if each is for different ages, 50 if each has a
  running total, and 100 if all are for the same members. A `goto` to just after the loop doesn't
  add up in this way.
- With hundreds of members, one `count(age < 5) > 10`, one `any` inside a loop or one running total
  can be too much. A smaller `members` range helps.
- Bad reads add to the work, so mend those that are reported first.

### A terminal can split or cut a text
At a terminal, a pasted text's second line answers the next question, and a line is cut at 4,095
bytes. Nothing warns of either, so give a long text in a pipe or an answer file, on one line.
