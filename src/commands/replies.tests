// Unknown and refused replies, and the slips that aren't taken as a text.
import json
import server/scenarios { CommandResult, run_command, start_command, write_file }
import ../main { run_h1, saved_h1, saved_h1_lines, with_script }
import ../results { Results }

const name_and_pay = """
  ask size members 0..5 "Size?"
  for each member
    ask name text or refused "Name?"
    if not answered(name) next
    ask pay number 0..9 or refused or unknown "Pay?"
  end
  """

test "answered, unknown, refused and skipped are saved apart" with scenarios {
  (options, input) = each(("", "2\n/R\nBo\n/unknown\n"), (" --answers a", ""))
  with_script(name_and_pay, () => {
    write_file("a", "size = 2\nname[1] =  /R \nname[2] = Bo\npay[2] = /unknown")
    expect run_command("{run_h1}{options}", input: input) == CommandResult {
      stdout: """
        Size? (a whole number from 0 to 5)
        > 2
        Name? [/refused]
        > /R
        Name? [/refused]
        > Bo
        Pay? (a whole number from 0 to 9) [/unknown, /refused]
        > /unknown
        Saved r/H1.json

        """,
    }

    expect saved_h1()
      == `{"household":"H1","answers":{"size":{"status":"answered","value":2}},`
        + `"members":[{"member":1,"answers":{"name":{"status":"refused"},`
        + `"pay":{"status":"skipped"}}},{"member":2,"answers":{`
        + `"name":{"status":"answered","value":"Bo"},"pay":{"status":"unknown"}}}]}`
  })
}

const pay_or_band = """
  ask size members 0..5 "Size?"
  for each member
    ask name text or refused "Name?"
    ask pay number 0..9999 or refused or unknown "Pay of \{name|this person}?"
    if not unknown(pay) next
    ask band one of low, high or refused "Roughly?"
  end
  say "\{sum(pay where answered(pay))} from \{count(answered(pay))}, \{count(refused(pay))} refused, \{count(asked(band))} probed"
  """

test "replies decide prompts, jumps, counts and sums, for each member" with scenarios {
  with_script(pay_or_band, () => {
    expect run_command(run_h1, input: "3\nAnn\n500\n/R\n/unknown\nlow\nRex\n/r\n")
      == CommandResult {
        stdout: """
          Size? (a whole number from 0 to 5)
          > 3
          Name? [/refused]
          > Ann
          Pay of Ann? (a whole number from 0 to 9999) [/unknown, /refused]
          > 500
          Name? [/refused]
          > /R
          Pay of this person? (a whole number from 0 to 9999) [/unknown, /refused]
          > /unknown
          Roughly? (one of low, high) [/refused]
          > low
          Name? [/refused]
          > Rex
          Pay of Rex? (a whole number from 0 to 9999) [/unknown, /refused]
          > /r
          500 from 1, 1 refused, 1 probed
          Saved r/H1.json

          """,
      }

    members = json.decode<Results>(saved_h1() else panic("nothing was saved")).members
    expect json.encode(members.map(member => member.answers["pay"]))
      == `[{"status":"answered","value":500},{"status":"unknown"},{"status":"refused"}]`
    expect json.encode(members.map(member => member.answers["band"]))
      == `[{"status":"skipped"},{"status":"answered","value":"low"},{"status":"skipped"}]`
  })
}

test "an option or a text that's spelled like a reply is an ordinary value" with scenarios {
  source = """
    ask refused yes/no or unknown "Was a loan refused?"
    if answered(refused) and not refused goto asked
    ask unknown one of unknown, refused or refused "What did the letter say?"
    say "\{unknown|nothing} \{refused(unknown)} \{answered(unknown) and unknown == refused}"
    asked:
    say "<\{refused|}> \{unknown(refused)} \{asked(refused)} \{answered(refused)} \{asked(last)}"
    ask last text or unknown "Anything else?"
    """
  with_script(source, () => {
    write_file("a", "last = unknown\nrefused =  /U \nunknown = refused\n")
    expect run_command("{run_h1} --answers a") == CommandResult {
      stdout: """
        Was a loan refused? (yes or no) [/unknown]
        > /U
        What did the letter say? (one of unknown, refused) [/refused]
        > refused
        refused no yes
        <> yes yes no no
        Anything else? [/unknown]
        > unknown
        Saved r/H1.json

        """,
    }

    expect saved_h1()
      == `{"household":"H1","answers":{"refused":{"status":"unknown"},`
        + `"unknown":{"status":"answered","value":"refused"},`
        + `"last":{"status":"answered","value":"unknown"}},"members":[]}`
  })
}

test "a code that isn't allowed ends a run from a pipe or a file" with scenarios {
  with_script(`ask name text or refused "Name?"`, () => {
    expect run_command(run_h1, input: "/u\n") == CommandResult {
      exit_code: 1,
      stdout: "Name? [/refused]\n> /u\n",
      stderr: "survey: `name` doesn't allow /unknown, so nothing was saved\n",
    }

    write_file("s", `ask name text "Name?"`)
    write_file("a", "name = /R")
    expect run_command("{run_h1} --answers a")
      == CommandResult { exit_code: 1, stderr: "a:1: `name` doesn't allow /refused\n" }
    expect saved_h1() is none
  })
}

test "at a terminal, a code that isn't allowed is asked for again" with scenarios {
  with_script(name_and_pay, () => {
    process = start_command(run_h1, has_terminal: true)
    process.type_text("2\n/r\n/u\n/refused\n")
    expect process.wait_for_exit(1s) == 0 and saved_h1()?.count("refused") == 2
    expect process.terminal_output().contains("Try again: `name[2]` doesn't allow /unknown.")
  })
}

test "a word that only begins like a code is neither a code nor a text" with scenarios {
  with_script(pay_or_band, () => {
    ran = run_command(run_h1, input: "3\nAnn\n500\n/R\n/unknown\nlow\n/rex\n/r\n")
    expect ran.exit_code == 1 and ran.stdout.ends_with("Name? [/refused]\n> /rex\n")
    expect ran.stderr == "survey: `name[3]` can't begin with a slash, so nothing was saved\n"
  })
}

const name_and_job = """
  ask name text or refused "Name?"
  ask job text or refused "Job?"
  """

test "a slip such as a mistyped command isn't saved as a text" with scenarios {
  with_script(name_and_job, () => {
    expect run_command(run_h1, input: "Ann / Annie\n  /refuse\n") == CommandResult {
      exit_code: 1,
      stdout: "Name? [/refused]\n> Ann / Annie\nJob? [/refused]\n>   /refuse\n",
      stderr: "survey: `job` can't begin with a slash, so nothing was saved\n",
    }

    expect saved_h1() is none
  })
}

test "a slip such as an arrow key isn't saved as a text" with scenarios {
  with_script(name_and_job, () => {
    write_file("a", "name = Ann\tLee\njob = Cok\u{1b}[Do\n")
    expect run_command("{run_h1} --answers a")
      == CommandResult { exit_code: 1, stderr: "a:2: `job` can't have a control character\n" }
    expect saved_h1() is none
  })
}

test "at a terminal, a slip in a text or in its correction is asked for again" with scenarios {
  (line, complaint) = each(
    ("/fixname = Ann", "`job` can't begin with a slash"),
    ("/\u{1b}[D", "`job` can't begin with a slash"),
    ("Cok\u{1b}[Do", "`job` can't have a control character"),
    ("/fix name = /fix", "`name` can't begin with a slash"),
    ("/fix name = An\u{1b}[Dn", "`name` can't have a control character"),
  )
  with_script(name_and_job, () => {
    process = start_command(run_h1, has_terminal: true)
    process.type_text("Amn\n{line}\ncook\n")
    expect process.wait_for_exit(1s) == 0 and saved_h1_lines() == ["name = Amn", "job = cook"]
    expect process.terminal_output().contains("Try again: {complaint}.")
  })
}
