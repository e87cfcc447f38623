import ./parser

// Returns what the checker says about a script, which is empty if it passes.
fn report(source: Str, max_steps: Size = 1_000_000) -> Text {
  parsed = parser.parse(source)
  _ = check_script(parsed, max_steps) catch rejected {
    return rejected.mistakes.map(mistake => "{mistake.line}: {mistake.message}").join("\n")
  }

  ""
}

test "a question after a jump that's always taken is unreachable" {
  expect report("""
    ask a yes/no "?"
    goto c
    ask b text "?"
    ask c text "?"
    stop
    say "Nobody sees this, but it isn't a question."
    ask d text "?"
    """)
    == """
      3: no path reaches `b`: every path that gets to line 2 turns away there
      7: no path reaches `d`: every path that gets to line 5 turns away there
      """
}

test "conditions that cover every answer between them leave a question unreachable" {
  (limit, expected) =
    each((14, "4: no path reaches `b`: every path that gets to line 3 turns away there"), (15, ""))
  expect report("""
    ask age number 0..120 "?"
    if age < 15 stop
    if age > {limit} stop
    ask b text "?"
    """)
    == expected
}

test "a question in a loop has to be reachable for some member" {
  (last, expected) = each(
    (3, ""),
    (2, "4: no path reaches `third`: every path that gets to line 3 turns away there"),
    (0, "4: no path reaches `third`: every path that gets to line 2 turns away there"),
  )
  expect report("""
    ask size members 0..{last} "?"
    for each member
      if member != 3 next
      ask third text "?"
    end
    """)
    == expected
}

test "a loop that always stops is only passed if it may run zero times" {
  (least, expected) = each(
    (0, ""),
    (1, "5: no path reaches `after`: every path that gets to line 3 turns away there"),
  )
  expect report("""
    ask size members {least}..5 "?"
    for each member
      stop
    end
    ask after text "?"
    """)
    == expected
}

test "a script that takes too much work is refused" {
  expect report("ask size members 0..99 \"?\"\nfor each member\nend", max_steps: 50)
    == "2: {too_complex}"
}
