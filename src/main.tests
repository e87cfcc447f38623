// These tests run the real main on a simulated machine.
import server/scenarios { CommandResult, run_command }

// Runs a test's commands on a machine that has this script in the file `s`.
fn with_script(source: Str, scene: fn()) {
  scenarios.run(main, autostart: false, files: [("s", source.bytes)], scene)
}

test "check accepts a good script, even one saved on Windows" with scenarios {
  with_script("\u{feff}ask a text \"A?\"\r\nask b yes/no \"B?\"\r\n", () => {
    expect run_command("check s") == CommandResult { stdout: "s: ok, 2 questions\n" }
  })
}

test "check exits with 1 for a mistake, and with 2 for a missing file" with scenarios {
  with_script("\nask a text", () => {
    expect run_command("check s") == CommandResult {
      exit_code: 1,
      stderr: "s:2: expected a text in quotes, but the line ends\n",
    }

    expect run_command("check x")
      == CommandResult { exit_code: 2, stderr: "survey: \"x\": no such file or folder\n" }
  })
}

test "check reports an unreachable question" with scenarios {
  with_script("stop\nask a text \"A?\"", () => {
    expect run_command("check s") == CommandResult {
      exit_code: 1,
      stderr: "s:2: no path reaches `a`: every path that gets to line 1 turns away there\n",
    }
  })
}
