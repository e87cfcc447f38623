// Correcting a reply with `/fix`, in a pipe and at a terminal.
import server/scenarios { CommandResult, run_command, start_command, write_file }
import ../main { run_h1, saved_h1, saved_h1_lines, with_script }

const ages = """
  ask size members 1..5 "Size?"
  for each member
    ask name text "Name?"
    ask age number 0..120 "Age of \{name}?"
    if age < 15 next
    ask works yes/no "Does \{name} work?"
  end
  ask rooms number 1..9 "Rooms?"
  say "\{name[1]} is \{age[1]}, and the ages add up to \{sum(age)}."
  """

test "a correction is shown and saved for the member that it names" with scenarios {
  with_script(ages, () => {
    input = "2\nAnn\n43\nyes\nBo\n/fix age[1] = 34\n9\n3\n"
    expect run_command(run_h1, input: input) == CommandResult {
      stdout: """
        Size? (a whole number from 1 to 5)
        > 2
        Name?
        > Ann
        Age of Ann? (a whole number from 0 to 120)
        > 43
        Does Ann work? (yes or no)
        > yes
        Name?
        > Bo
        Age of Bo? (a whole number from 0 to 120)
        > /fix age[1] = 34
        Changed age[1] to 34.
        Age of Bo? (a whole number from 0 to 120)
        > 9
        Rooms? (a whole number from 1 to 9)
        > 3
        Ann is 34, and the ages add up to 43.
        Saved r/H1.json

        """,
    }

    expect saved_h1_lines().join(", ")
      == "size = 2, rooms = 3, name[1] = Ann, age[1] = 34, "
        + "works[1] = yes, name[2] = Bo, age[2] = 9"
  })
}

const greeting = """
  ask name text "Name?"
  say "Hello, \{name}."
  ask job text "What does \{name} do?"
  say "\{name}: \{job}"
  """

test "a reply can be corrected twice, and no `say` is repeated" with scenarios {
  with_script(greeting, () => {
    input = "Amn\n/FIX name=Anne\n  /fix  name =  Ann = Annie \nfixes\n"
    expect run_command(run_h1, input: input) == CommandResult {
      stdout: """
        Name?
        > Amn
        Hello, Amn.
        What does Amn do?
        > /FIX name=Anne
        Changed name to Anne.
        What does Anne do?
        >   /fix  name =  Ann = Annie 
        Changed name to Ann = Annie.
        What does Ann = Annie do?
        > fixes
        Ann = Annie: fixes
        Saved r/H1.json

        """,
    }

    expect saved_h1_lines() == ["name = Ann = Annie", "job = fixes"]
  })
}

test "a word that only begins like `/fix` is neither a correction nor a text" with scenarios {
  with_script(greeting, () => {
    ran = run_command(run_h1, input: "Amn\n/FIX name=Anne\n  /fix  name =  Ann = Annie \n/fixed\n")
    expect ran.exit_code == 1 and ran.stdout.ends_with("Annie do?\n> /fixed\n")
    expect ran.stderr == "survey: `job` can't begin with a slash, so nothing was saved\n"
  })
}

test "a correction can replace a code with a value, or a value with a code" with scenarios {
  source = """
    ask name text or refused "Name?"
    ask pay number 0..9999 or unknown or refused "Pay?"
    ask sure yes/no "Does \{name|this person} earn \{pay|something}?"
    say "\{refused(pay)} \{answered(pay)} \{answered(name)}"
    """
  with_script(source, () => {
    input = "/r\n500\n/fix name = Cy\n/fix pay = /R\ny\n"
    expect run_command(run_h1, input: input) == CommandResult {
      stdout: """
        Name? [/refused]
        > /r
        Pay? (a whole number from 0 to 9999) [/unknown, /refused]
        > 500
        Does this person earn 500? (yes or no)
        > /fix name = Cy
        Changed name to Cy.
        Does Cy earn 500? (yes or no)
        > /fix pay = /R
        Changed pay to /R.
        Does Cy earn something? (yes or no)
        > y
        yes no yes
        Saved r/H1.json

        """,
    }

    expect saved_h1()?.contains(`"pay":{"status":"refused"}`) == true
  })
}

test "a later jump uses the corrected reply" with scenarios {
  source = """
    ask tenure one of own, rent "Tenure?"
    ask rooms number 1..9 "Rooms?"
    if tenure == own stop
    ask cost number 0..999 "Cost, as you \{tenure}?"
    """
  with_script(source, () => {
    input = "own\n/fix tenure = RENT\n2\n300\n"
    expect run_command(run_h1, input: input) == CommandResult {
      stdout: """
        Tenure? (one of own, rent)
        > own
        Rooms? (a whole number from 1 to 9)
        > /fix tenure = RENT
        Changed tenure to RENT.
        Rooms? (a whole number from 1 to 9)
        > 2
        Cost, as you rent? (a whole number from 0 to 999)
        > 300
        Saved r/H1.json

        """,
    }
  })
}

test "a correction doesn't go back for a `say` that comes before the last reply" with scenarios {
  source = """
    ask age number 0..120 "Age?"
    if age >= 18 goto health
    say "A guardian must be present."
    ask health one of good, poor "Health?"
    ask rooms number 1..9 "Rooms at \{age}?"
    """
  with_script(source, () => {
    expect run_command(run_h1, input: "41\ngood\n/fix\tage = 14\n2\n") == CommandResult {
      stdout: """
        Age? (a whole number from 0 to 120)
        > 41
        Health? (one of good, poor)
        > good
        Rooms at 41? (a whole number from 1 to 9)
        > /fix\tage = 14
        Changed age to 14.
        Rooms at 14? (a whole number from 1 to 9)
        > 2
        Saved r/H1.json

        """,
    }

    expect saved_h1_lines() == ["age = 14", "health = good", "rooms = 2"]
  })
}

const work_and_pay = """
  ask size members 1..5 "Size?"
  for each member
    ask name text "Name?"
    ask works yes/no "Does \{name} work?"
    say "Thank you, \{name}."
    if not works goto idle
    say "Now about pay."
    ask pay number 0..9999 "Pay?"
    next
    idle:
    say "No pay for \{name}."
  end
  ask rooms number 1..9 "Rooms?"
  """

test "a correction that loses no reply can change the open question" with scenarios {
  with_script(work_and_pay, () => {
    input = "2\nAnn\nyes\n/fix works[1] = no\n/fix works[1] = yes\n/fix works[1] = no\nBo\nno\n3\n"
    expect run_command(run_h1, input: input) == CommandResult {
      stdout: """
        Size? (a whole number from 1 to 5)
        > 2
        Name?
        > Ann
        Does Ann work? (yes or no)
        > yes
        Thank you, Ann.
        Now about pay.
        Pay? (a whole number from 0 to 9999)
        > /fix works[1] = no
        Changed works[1] to no.
        No pay for Ann.
        Name?
        > /fix works[1] = yes
        Changed works[1] to yes.
        Pay? (a whole number from 0 to 9999)
        > /fix works[1] = no
        Changed works[1] to no.
        Name?
        > Bo
        Does Bo work? (yes or no)
        > no
        Thank you, Bo.
        No pay for Bo.
        Rooms? (a whole number from 1 to 9)
        > 3
        Saved r/H1.json

        """,
    }

    expect saved_h1()?.count(`"pay":{"status":"skipped"}`) == 2
  })
}

test "a correction that loses no reply can add a member, or end the interview" with scenarios {
  source = """
    ask consent yes/no "May we?"
    ask size members 1..5 "Size?"
    for each member
      ask name text "Name \{member}?"
    end
    say "That makes \{size}."
    if not consent stop
    ask rooms number 1..9 "Rooms?"
    """
  with_script(source, () => {
    input = "yes\n1\nAnn\n/fix size = 2\nBo\n/fix consent = no\n"
    expect run_command(run_h1, input: input) == CommandResult {
      stdout: """
        May we? (yes or no)
        > yes
        Size? (a whole number from 1 to 5)
        > 1
        Name 1?
        > Ann
        That makes 1.
        Rooms? (a whole number from 1 to 9)
        > /fix size = 2
        Changed size to 2.
        Name 2?
        > Bo
        That makes 2.
        Rooms? (a whole number from 1 to 9)
        > /fix consent = no
        Changed consent to no.
        Saved r/H1.json

        """,
    }

    expect saved_h1_lines() == ["consent = no", "size = 2", "name[1] = Ann", "name[2] = Bo"]
    expect saved_h1()?.contains(`"rooms":{"status":"skipped"}`) == true
  })
}

test "a correction can't put a new question before one that has a reply" with scenarios {
  with_script(work_and_pay, () => {
    ran = run_command(run_h1, input: "2\nAnn\nno\nBo\n/fix works[1] = yes\n")
    expect ran.exit_code == 1 and ran.stdout.ends_with("work? (yes or no)\n> /fix works[1] = yes\n")
    expect ran.stderr.contains("changing `works[1]` to yes would change the questions asked so far")
  })
}

test "a correction that can't be made ends a piped run" with scenarios {
  (replies, line, reason) = each(
    ("1\nAnn\n43\n", "/fix age[1] = 340", "`age[1]` has to be a whole number from 0 to 120"),
    ("1\nAnn\n43\n", "/fix age[1] = /3", "`age[1]` has to be a whole number from 0 to 120"),
    ("1\nAnn\n43\n", "/fix name[1] =", "`name[1]` has to be some text"),
    ("1\nAnn\n43\n", "/fix name[1] = /r", "`name[1]` doesn't allow /refused"),
    ("1\nBo\n9\n", "/fix works[1] = yes", "`works[1]` hasn't been asked"),
    ("1\nBo\n9\n", "/fix rooms = 2", "`rooms` hasn't been asked"),
    ("1\nBo\n9\n", "/fix age[3] = 2", "`age[3]` hasn't been asked"),
    ("", "/fix size = 2", "`size` hasn't been asked"),
    ("1\n", "/fix", "expected `name = answer`"),
    ("1\n", "/fix size 2", "expected `name = answer`"),
    ("1\n", "/fix Size = 2", "no question is named `Size`"),
    ("1\n", "/fix size[1] = 2", "`size` is asked of the household, not of a member"),
    ("1\nBo\n", "/fix name = Al", "`name` needs a member's number, as in `name[1]`"),
    (
      "2\nBo\n9\nAnn\n",
      "/fix age[1] = 34",
      "changing `age[1]` to 34 would change the questions asked so far",
    ),
  )
  with_script(ages, () => {
    // Up to that line, it prints what a run does whose input ends there.
    so_far = run_command(run_h1, input: replies).stdout
    expect run_command(run_h1, input: "{replies}{line}\n3\n") == CommandResult {
      exit_code: 1,
      stdout: "{so_far}> {line}\n",
      stderr: "survey: {reason}, so nothing was saved\n",
    }

    expect saved_h1() is none
  })
}

test "at a terminal, a correction that's turned away changes nothing" with scenarios {
  with_script(ages, () => {
    process = start_command(run_h1, has_terminal: true)
    process.type_text("2\nBo\n9\nCy\n5\n")
    process.type_text("/fix age[1] = 34\n/fix works[1] = y\n/fix size = 1\n/fix\n")
    process.type_bytes(concat(["/fix name[1] = B", [0xff], "\n"]))
    process.type_text("/fix age[1] =\u{a0}+8\n3\n")
    expect process.wait_for_exit(1s) == 0
    expect saved_h1_lines()
      == ["size = 2", "rooms = 3", "name[1] = Bo", "age[1] = 8", "name[2] = Cy", "age[2] = 5"]

    output = process.terminal_output().replace("\r\n", "\n")
    for message in [
      "Try again: changing `age[1]` to 34 would change the questions asked so far.",
      "Try again: `works[1]` hasn't been asked.",
      "Try again: changing `size` to 1 would change the questions asked so far.",
      "Try again: expected `name = answer`.",
      "Try again: a correction has to be UTF-8.",
      "Changed age[1] to +8.",
    ] {
      expect output.contains("{message}\nRooms? (a whole number from 1 to 9)\n")
    }
  })
}

test "there's no correction after the last answer, or in an answer file" with scenarios {
  with_script("ask name text \"Name?\"\nask note text \"Note?\"\nsay \"\{name}: \{note}\"", () => {
    expect run_command(run_h1, input: "Ann\nx\n/fix name = Bo\n") == CommandResult {
      exit_code: 1,
      stdout: "Name?\n> Ann\nNote?\n> x\nAnn: x\n",
      stderr: "survey: the input has more answers than were asked for, so nothing was saved\n",
    }

    write_file("a", "name = Ann\nnote = /fix name = Bo\n")
    expect run_command("{run_h1} --answers a")
      == CommandResult { exit_code: 1, stderr: "a:2: `note` can't begin with a slash\n" }
  })
}
