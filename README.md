# survey

A small language for household questionnaires. `survey check` finds the questions that no path
reaches and the reads of answers that a path could skip. `survey run` checks a script, interviews
one household and saves its answers.

    stet release -o out/survey
    out/survey check examples/household.survey
    out/survey run examples/household.survey --household H1 --out results
    out/survey run examples/household.survey --household H2 --out results --answers examples/household.answers

The exit code is 1 if the script, the answers or the household are refused, 2 for a wrong option or
a file that can't be read, and 3 if something can't be written.

## The language

    ask size members 0..20 "How many people live here?"
    for each member
      ask name text "What is the name of member {member}?"
      ask age number 0..120 "How old is {name}?"
      if age < 15 next  # Children skip the job question.
      ask works yes/no "Does {name} have a job?"
    end
    if not any(age >= 15 and works) goto housing
    ask income number 0..100000 "What does the household earn in a month?"
    housing:
    ask tenure one of own, rent "Is the home owned or rented?"

There's one statement to a line, and `#` begins a comment. A name or an option is an ASCII letter
followed by letters, digits and `_`.

| Statement | What it does |
|-|-|
| `ask NAME TYPE "prompt"` | Asks the household, or inside a loop, the current member. |
| `say "text"` | Shows a text. |
| `for each member` … `end` | Repeats for members 1, 2 and so on. Loops don't nest, and they all go through the same members. |
| `LABEL:` | Marks a place to jump to. |
| `goto NAME` | Jumps forward to a label or a question. It may leave a loop, but not enter one. |
| `next` | Goes on to the next member. |
| `stop` | Ends the interview. The remaining questions are saved as skipped. |
| `if CONDITION` and then `goto NAME`, `next` or `stop` | Jumps only if the condition is true. |

| Type | Answer |
|-|-|
| `number LOW..HIGH` | A whole number in that range, both ends included. |
| `members LOW..HIGH` | The same, and it sets how many members there are, up to 999. A script has at most one. |
| `yes/no` | `yes`, `no`, `y` or `n`, in either case. |
| `one of A, B, C` | One of those words, in either case. |
| `text` | Anything but a blank. Once the spaces around it are dropped, it can't begin with `/`, or have a control character other than a tab. It can be shown, but not compared. |

| Expression | Meaning |
|-|-|
| `age` | The household's answer, or the current member's. |
| `age[1]` | That member's answer. |
| `member` | The current member's number. |
| `answered(age)` | Whether it has a value so far. This is never a read. |
| `unknown(pay)`, `refused(pay)` | Whether that was its reply, which the question has to allow. These are never reads. |
| `asked(pay)` | Whether it has been answered, unknown or refused so far. This is never a read. |
| `+ -`, `== != < <= > >=`, `( )` | Exact arithmetic, and comparisons of numbers. |
| `tenure == rent`, `tenure != rent` | A test for an option. A `yes/no` answer is a condition by itself. |
| `not`, `and`, `or` | `and` and `or` only read their right side if they need it. |
| `count(C)`, `any(C)`, `all(C)`, `sum(N)`, `sum(N where C)` | These go through every member, who is the current member inside the parentheses. They read `C` for all of them, and `N` for those who pass. With no members, they give 0, no, yes and 0. They don't nest, so `any(all(C))` is refused, as is any other of them inside another. |

A text can quote any expression in `{braces}`, which reads it. Write `\"`, `\{` and `\\` for those
characters. Loops, `count`, `any`, `all` and `sum` also read the `members` answer.

### Not knowing, and refusing
After its type, any question but the `members` one may have `or unknown`, `or refused` or both:

    ask name text or refused "Name?"
    ask pay number 0..9999 or unknown or refused "What does {name|this person} earn?"

Its prompt then ends with the codes that it allows, as in `[/unknown, /refused]`. A code is typed as
the whole answer, in either case, and can be shortened to `/u` or `/r`. One that the question
doesn't allow is an answer that doesn't fit, even for a `text`.

These replies have no value, so reading one is like reading a skipped answer. The checker refuses
`sum(pay)` unless something like `all(answered(pay))` guards it, and passes
`sum(pay where answered(pay))`.

In a text, `{name|this person}` shows the answer, or the words after the bar if it was unknown or
refused. It's still a bad read if the question may have been skipped. Only a question's name, such
as `name` or `pay[1]`, can come before the bar. The words may be empty, and quote nothing. They have
the usual escapes, and `\}` for a closing brace.

Questions, labels and options can still be named `unknown`, `refused` or `asked`.

## The checker
`out/survey check examples/mistakes.survey` prints this. A path leaves out the answers that no
condition has tested, unless one could be unknown or refused and has been read.

    examples/mistakes.survey:8: `job` may have no answer here, as on this path:
      line 2: size = 1
      line 3: member 1 begins
      line 4: age[1] = 0
      line 5: goto school
      line 8: reads job[1], which wasn't asked
    examples/mistakes.survey:10: no path reaches `secret`: every path that gets to line 9 turns away there
    examples/mistakes.survey:12: `age` may have no answer here, as on this path:
      line 2: size = 0
      line 3: the loop has no members left
      line 12: reads age[1], which wasn't asked

A path may also have `pay = /refused`, and end with `reads pay, which was refused`. Where a text is
answered, it has `name = some text`.

Only a report's first 20 bad reads get a path. Each later one gets one line, in its usual place:

    s.survey:40: `name` may have no answer here (path not shown)

The checker follows every household size, and each member separately. It's **exact** for options,
`yes/no` answers, `answered`, `unknown`, `refused`, `asked`, `member`, `any` and `all`, for one
answer or one `count` compared with a fixed number, and for any mix of those. So it knows that
`age >= 18 and works` is safe if only those under 15 skipped `works`, that `size > 0` makes `age[1]`
safe, and that an asked question that's neither unknown nor refused has a value.

### Where it's cautious
**It doesn't relate different quantities.** A `sum`, or a test of several answers such as `a < b` or
`count(works) == size`, counts as a quantity of its own. The checker knows its range, and that
`a < b` is the opposite of `b <= a`. It doesn't know how the quantity follows from its parts. So it
refuses this safe script, since it doesn't see that `a < b` is false when `a` is 9:

    ask a number 0..9 "A?"
    ask b number 0..9 "B?"
    if a < b goto done
    ask c yes/no "C?"
    done:
    if a == 9 and c stop

When a path goes through such a test, the checker **looks for a real household** that skips the
answer and then reads it. If it finds one, it shows that household's path, with the answers that
those tests read, as in `line 3: pay[2] = 1000`. If it finds none, as here, the path supposes how
the condition comes out, and a caution says that it may be impossible. To get past such a refusal,
repeat the condition that did the skipping (`a >= b and c`), or write `answered(c) and c`.

For the same reason, a question counts as reachable if only such an impossible path leads to it, as
with `a < b and a == 9`, or after `if count(works) <= size stop`. The script passes, but the
question is **in doubt,** as is any that the checker doesn't know a real household to be asked.
`check` warns of each on standard error, in the script's order, and still exits with 0:

    s.survey:7: warning: found no household that is asked `help`
    s.survey: ok, 4 questions, 1 in doubt

A refused script gets no warnings, and `run` prints none.

**It stops looking for real households after 30 million steps** for the whole script, which take a
second or two, or after 80 tries for one question or read. So a warning or a caution doesn't show
that there's no such household. Everyday tests, such as `food + rent == spent` with ranges of
`0..1000000`, take a few tries. The limit isn't one of time, so a script always gets the same
report, and the search never changes whether it passes.

**The check itself gives up after 20 million steps,** which take 4 to 8 seconds and about 1.5 GB at
most, or if it has to work through a chain of over 4,000 tests. If a loop tests a `sum`, or compares
a `count` with an answer, it tries two ways, so giving up takes about twice as long. It then refuses
the script. It reports the bad reads that it had come to, and no unreachable questions, and its last
line says "too tangled".

The work depends on the conditions more than on the length. 3,000 questions for 30 members take a
second or two if their jumps mostly skip a few questions or a section. So does a loop of 30 that
skips some members and is left on a running total, as by
`if sum(pay where answered(pay)) > 5000 stop` or `if count(asked(pay)) >= earners goto done`. These
are the known ways to reach the limit, and some take only a short script:
- Each unrelated `stop` that depends on both the household's answers and the members', or that's
  like `if not any(works) stop`, can double the work. About ten are the limit, or seven that are on
  running totals, in sections that a household may skip.
- So can each `any` that's joined to others by `and`. About 14 are the limit, for 20 members.
- So can each pair in a condition such as `has_tv and tv_works or has_car and car_works`, if nothing
  has tested the follow-up questions before, and each follow-up in `refused(tv_cost) or
  refused(car_cost)`. About 19 pairs are the limit, or 15 inside an `any`. To get past it, test each
  follow-up as soon as it's asked, even by a jump to the next line.
- Each loop that a member's answer or a running total can `stop` makes the later ones more work. For
  30 members, about 30 such loops are the limit if each is for different ages, about 50 if each has
  a running total, and about 100 if all are for the same members. A `goto` to just after the loop
  doesn't add up in this way.
- With hundreds of members, one `count(age < 5) > 10`, one `any` inside a loop or one running total
  can be too much. A smaller `members` range helps.
- Bad reads add to the work, so mend those that are reported first.

## Answers and results
At a terminal, an answer that doesn't fit is asked for again. Piped input has one answer to a line,
and a bad, missing or extra line ends the run. A file for `--answers` has lines such as `size = 2`
and `age[1] = 34`, in any order, and has to answer just the questions that get asked. In each case,
nothing is saved unless the interview finishes.

Each household gets a new file, `FOLDER/ID.json`. If it's already there, or the folder is read-only,
the run is refused before any question. The file lists every question, for the household and for
each member:

    {"household": "H1",
     "answers": {"size": {"status": "answered", "value": 1}},
     "members": [{"member": 1,
                  "answers": {"age": {"status": "answered", "value": 9},
                              "works": {"status": "skipped"}}}]}

The other two replies are saved as `{"status": "unknown"}` and `{"status": "refused"}`.

If the save fails, the same JSON is printed on standard error, so that the answers aren't lost.

### Correcting a reply
At any prompt, at a terminal or in a pipe, `/fix` corrects an earlier reply. It may be in either
case, and is followed by a space and then a name and a reply, as in an answer file:

    Age of Bo? (a whole number from 0 to 120)
    > /fix age[1] = 34
    Changed age[1] to 34.
    Age of Bo? (a whole number from 0 to 120)

The new reply may be a value or a code that its question allows. From then on, prompts, texts,
conditions and the saved results use it. Answer files have no corrections, and there are none after
the last answer.

The interview goes on from the last question that has a reply. It shows each `say` on the way,
unless that one has been shown, for that member, since that question was first replied to. Then it
asks the next question, which needn't be the one that was open, or it ends and saves. A `say` that
comes before that last question isn't shown, even if the new reply would have led to it.

A correction is turned away, like an answer that doesn't fit, if its name or reply is wrong or its
question has no reply yet. **It's also turned away if it would change the questions asked so far:**
with the new reply, the script has to ask all of the questions that have replies before it asks any
other. The open question doesn't count. So where children skip the job question, 43 can always
become 34, but 9 can only become 34 until a question after the skipped one has a reply. Likewise, a
new size can't drop a member who has a reply, or add one whose questions would come before a reply.
For such a correction, start the household again.

## What's proved, and what's tested
The proofs begin with the parsed script. src/semantics.stet says what one means: what each
expression comes to, which answers it reads, and which statement comes next. The checker and the
runner are each proved against that, so it's the file to read if you doubt them. Reading a script,
getting each reply to its question and showing text are only tested, for all the rules here.

Proved of the checker:
- **A script that passes never reads a skipped answer, or uses an unknown or refused reply as a
  value,** for any household and any replies. That covers conditions, prompts and `say`, inside
  loops and after one that ran zero times. It holds for sums and tests of several answers too.
- No question is put until a script has passed the check.
- A question that some household would be asked is never called unreachable.
- When the checker looks for a household that's asked a question, it only clears the doubt if there
  really is one. The search isn't proved, but proved code checks each household that it finds.

Proved of an interview, with or without corrections:
- The questions that have replies are just those that the script asks, so far, of a household that
  replies so. Each is put to the household or one of its members, in order, and none comes up again
  once it has a reply. It finishes only at the script's end.
- Each number and condition is worked out rightly, from the answers of the members that it names.
  So one member's answer never decides a jump in place of another's.
- A reply is accepted just if it fits its question's type or is a code that the question allows, and
  a code is never taken as a text. What's kept is what was typed: the same number, yes or no,
  option, text or code. It goes to the question and the member being asked, and changes no other.
- No text that's kept, and so none that's saved, begins with a slash or has a control character
  other than a tab.
- A correction fits its question, and replaces just one reply: that of the question and the member
  that its name is read as. No reply is lost or added.
- A correction that's turned away changes no reply. In a pipe it still ends the run, with nothing
  saved, as any bad line does.

Proved of the results:
- The only file that's written is the results, and only after the interview has finished.
- They're JSON, with the id from the command line and every reply, as it was last corrected. They
  list each question for the household and for each member, as answered, unknown, refused or
  skipped, just as it happened. They have as many members as the household said, or none if that
  wasn't asked.
- Once an interview has begun, the run only exits with 0 if it has been saved.

The proofs rest on these, which are checked for each script. The parser should let no script through
that breaks one. If it did, the program would panic.
- Jumps go forward and enter no loop, and loops are whole and don't nest.
- Each question has a possible answer, and the `members` question is a number that can't be unknown
  or refused.
- No question comes up twice for one member, and an answer is only compared with its own type.
- `unknown` and `refused` are only tested of a question that allows that reply.

Only tested:
- That the checker refuses no more than it has to, that it finds the unreachable questions, and that
  the paths it prints are real, all within the limits that this page gives. A checker that refused
  every script as too tangled would meet the proofs. It's compared with trying every household on
  3,000 random scripts, which have every type of question, reply, statement and expression.
- That giving up hides no bad read that was found, and that just the first 20 get a path.
- That `check` never passes a question that no household is asked without a warning. The proof above
  leaves out choosing which questions need a search, and printing the warnings. On random scripts,
  the warnings are for just the questions that no household is asked.
- That the search finds a household where there is one. One that found none would meet the proofs.
- That a CR without an LF, and an id with stray characters, are refused.
- That a script's text is parsed as this page says, and that each prompt and `say` is shown, with
  the right values, words after a bar and codes in it. The runner is compared with a plain model on
  those of the random scripts that pass.
- Reading answer files and the name in a correction, telling a correction from a reply, and passing
  each reply from the keyboard or a file to the question that's open.
- That a correction that fits, of a question that was asked, is only turned away if it would change
  the questions so far, and which `say`s are shown after it. Turning them all away would meet the
  proofs. Random corrections are compared with the plain model.
- That the file's name is `FOLDER/ID.json`. The proof only shows that it's made from the command
  line's options.
- That the JSON that's printed after a failed save has the answers.
- That a household that's already saved is refused with exit code 1, and that a crash or a second
  run never overwrites a file, or leaves half of one.
- That the checker and the runner come to an end, and don't panic.
