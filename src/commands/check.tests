// What `survey check` prints, and that `survey run` checks a script first.
import server/scenarios { CommandResult, run_command, write_file }
import ../main { age_and_job, run_h1, saved_h1, with_script }
import ../model { Sample, sample_count }

test "check accepts a good script, even one saved on Windows" with scenarios {
  with_script("\u{feff}ask a text \"A?\"\r\nask b yes/no \"B?\"\r\n", () => {
    expect run_command("check s") == CommandResult { stdout: "s: ok, 2 questions\n" }
  })
}

test "check exits with 1 for a mistake, and with 2 for a missing file" with scenarios {
  with_script("\nask a text", () => {
    expect run_command("check s") == CommandResult {
      exit_code: 1,
      stderr: "s:2: expected a text in quotes, but the line ends\n",
    }

    expect run_command("check x")
      == CommandResult { exit_code: 2, stderr: "survey: \"x\": no such file or folder\n" }
  })
}

test "check reports an unreachable question" with scenarios {
  with_script("stop\nask a text \"A?\"", () => {
    expect run_command("check s") == CommandResult {
      exit_code: 1,
      stderr: "s:2: no path reaches `a`: every path that gets to line 1 turns away there\n",
    }
  })
}

test "check shows a path on standard error, however the answer came to be missing" with scenarios {
  (source, step) = each(
    (
      """
        ask size members 0..5 "Size?"
        for each member
          ask age number 0..120 "Age?"
        end
        say "The head is \{age[1]}."
        """,
      "line 2: the loop has no members left",
    ),
    (
      """
        ask size members 1..5 "Size?"
        for each member
          ask age number 0..120 "Age?"
          if age < 15 next
          ask pay number 0..9999 "Pay?"
        end
        for each member
          if age[1] < 15 next
          say "\{pay}"
        end
        """,
      "line 9: reads pay[2], which wasn't asked",
    ),
    (
      """
        ask a number 0..9 "A?"
        ask b number 0..9 "B?"
        if a < b goto done
        ask c yes/no "C?"
        done:
        if a == 9 and c stop
        """,
      "line 3: suppose that the condition is true",
    ),
    (
      """
        ask size members 2..2 "Size?"
        for each member
          ask pay number 0..1000 or unknown "Pay?"
        end
        if sum(pay where answered(pay)) < 1000 stop
        say "\{pay[1]}"
        """,
      "line 3: pay[1] = /unknown",
    ),
  )
  with_script(source, () => {
    checked = run_command("check s")
    expect checked.exit_code == 1 and checked.stdout == ""
    expect checked.stderr.contains("\n  {step}\n")
  })
}

test "a script that fails the check isn't run" with scenarios {
  with_script("{age_and_job}\nsay \"\{age[1]}\"", () => {
    checked = run_command("check s")
    expect checked.exit_code == 1 and run_command(run_h1, input: "1\n9\n") == checked
    expect saved_h1() is none
  })
}

const mistyped = """
  ask size members 0..20 "How many live here?"
  for each member
    ask age number 0..120 "Age?"
    ask works yes/no "In work?"
  end
  if count(works) <= size stop
  ask help yes/no "Do you get help?"
  """

test "check warns of a question that no household is asked" with scenarios {
  with_script(mistyped, () => {
    expect run_command("check s") == CommandResult {
      stdout: "s: ok, 4 questions, 1 in doubt\n",
      stderr: "s:7: warning: found no household that is asked `help`\n",
    }
  })
}

test "a run and a refused script get no warnings" with scenarios {
  with_script(mistyped.replace("\n", "\r\n"), () => {
    expect run_command("run s --household 'H 1' --out r", input: "0\n") == CommandResult {
      stdout: "How many live here? (a whole number from 0 to 20)\n> 0\nSaved r/H 1.json\n",
    }

    write_file("s", "{mistyped}\nstop\nask more text \"?\"")
    expect run_command("check s") == CommandResult {
      exit_code: 1,
      stderr: "s:9: no path reaches `more`: every path that gets to line 8 turns away there\n",
    }
  })
}

test "questions behind everyday tests of several answers aren't in doubt" with scenarios {
  source = """
    ask size members 0..20 "How many live here?"
    for each member
      ask works yes/no "In work?"
      if not works next
      ask pay number 0..1000000 "Pay?"
    end
    if count(works) == size goto spent
    ask help yes/no "Do those out of work get help?"
    ask spent number 1..1000000 "Spent in all?"
    ask food number 1..1000000 "On food?"
    ask rent number 1..1000000 "On rent?"
    if food + rent != spent goto balance
    ask sure yes/no "Nothing else at all?"
    balance:
    if sum(pay where works) <= spent stop
    ask saves yes/no "Do you save the rest?"
    """
  with_script(source, () => {
    expect run_command("check s") == CommandResult { stdout: "s: ok, 9 questions\n" }
  })
}

test "questions behind sums and tests of replies aren't in doubt" with scenarios {
  source = """
    ask size members 0..20 "Size?"
    for each member
      ask pay number 0..1000000 or unknown or refused "Pay?"
      if unknown(pay) or refused(pay) next
      ask usual yes/no "Is \{pay} usual?"
    end
    if any(unknown(pay)) or count(refused(pay)) > 0 goto gaps
    if sum(pay) != 12345 or all(usual) stop
    ask enough yes/no "Is \{sum(pay)} enough?"
    stop
    ask gaps text "Why is only \{sum(pay where answered(pay))} known?"
    """
  with_script(source, () => {
    expect run_command("check s") == CommandResult { stdout: "s: ok, 5 questions\n" }
  })
}

test "a question that only one of many members can be asked isn't in doubt" with scenarios {
  chosen = each(1, 2, 3, 7, 99)
  source = """
    ask size members 0..99 "?"
    ask chosen number 1..99 "?"
    if chosen != {chosen} or chosen > size stop
    for each member
      if member != chosen next
      ask job text "?"
    end
    """
  with_script(source, () => {
    expect run_command("check s") == CommandResult { stdout: "s: ok, 3 questions\n" }
  })
}

test "on random scripts, check warns of just the questions that nobody is asked" with scenarios {
  set_time_limit(960s)
  may_withhold = each(false, true)
  with_script("", () => {
    var with_warnings = 0

    // Few scripts pass with such a question, so this takes more than the usual samples.
    for seed in 0..(if may_withhold { 20 } else { 10 }) * sample_count {
      sample = Sample(seed, may_withhold)
      if sample.is_exact and seed >= sample_count { continue }
      write_file("s", sample.source())
      checked = run_command("check s")
      if checked.exit_code != 0 { continue }

      var unasked = sample.questions()
      for household in sample.households() {
        asked = sample.visit(household).asked
        unasked.retain(question => not asked.any(key => key.0 == question))
        if unasked.is_empty() { break }
      }

      warnings = unasked.map(question => {
        "s:{question + 1}: warning: found no household that is asked `q{question}`\n"
      })

      expect checked.stderr == warnings.join("")
      if unasked.is_empty() { continue }
      expect checked.stdout.ends_with(", {unasked.size} in doubt\n")
      with_warnings += 1
    }

    expect with_warnings >= 10
  })
}
