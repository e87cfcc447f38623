import random
import ./findings { Finding }
import ./model { Sample, sample_count }
import ./parser

// More than any of these scripts needs, unless it's meant to be too tangled.
const ample_steps = 1_000_000

// Returns what the checker says about a script, which is nothing if it passes.
fn find_mistakes(parsed: Script, max_steps: Size = ample_steps) -> List<Finding> {
  _ = check_script(parsed, max_steps) catch rejected {
    return rejected.mistakes.map(mistake => Finding(mistake))
  }

  []
}

fn report(source: Str, max_steps: Size = ample_steps) -> Text {
  find_mistakes(parser.parse(source), max_steps).map(finding => finding.text()).join("\n")
}

fn refused_lines(source: Str) -> List<Int> {
  find_mistakes(parser.parse(source)).map(finding => finding.line)
}

fn headlines(findings: [Finding]) -> List<Text> { findings.map(finding => finding.headline()) }

fn reads_among(findings: [Finding]) -> List<Finding> {
  findings.filter(finding => not finding.is_unreachable_question())
}

// Six lines, in which children skip a question.
const adults_pay = """
  ask size members 0..5 "?"
  for each member
    ask age number 0..120 "?"
    if age < 15 next
    ask pay number 0..9999 "?"
  end
  """

// Five lines, in which each member may hold back either answer.
const withheld_pay = """
  ask size members 1..5 "?"
  for each member
    ask works yes/no or refused "?"
    ask pay number 0..9999 or unknown or refused "?"
  end
  """

// Unreachable questions

test "a question after a jump that's always taken is unreachable" {
  expect report("""
    ask a yes/no "?"
    goto c
    ask b text "?"
    ask c text "?"
    stop
    say "Nobody sees this, but it isn't a question."
    ask d text "?"
    """)
    == """
      3: no path reaches `b`: every path that gets to line 2 turns away there
      7: no path reaches `d`: every path that gets to line 5 turns away there
      """
}

test "conditions that cover every answer between them leave a question unreachable" {
  (limit, expected) =
    each((14, "4: no path reaches `b`: every path that gets to line 3 turns away there"), (15, ""))
  expect report("""
    ask age number 0..120 "?"
    if age < 15 stop
    if age > {limit} stop
    ask b text "?"
    """)
    == expected
}

test "conditions that cover every reply leave a question unreachable" {
  (allowed, expected) = each(
    ("or refused", "3: no path reaches `why`: every path that gets to line 2 turns away there"),
    ("or refused or unknown", ""),
  )
  expect report("""
    ask works yes/no {allowed} "Works?"
    if answered(works) or refused(works) stop
    ask why text "Why?"
    """)
    == expected
}

test "a question in a loop has to be reachable for some member" {
  (last, expected) = each(
    (3, ""),
    (2, "4: no path reaches `third`: every path that gets to line 3 turns away there"),
    (0, "4: no path reaches `third`: every path that gets to line 2 turns away there"),
  )
  expect report("""
    ask size members 0..{last} "?"
    for each member
      if member != 3 next
      ask third text "?"
    end
    """)
    == expected
}

test "a loop that always stops is only passed if it may run zero times" {
  (least, expected) = each(
    (0, ""),
    (1, "5: no path reaches `after`: every path that gets to line 3 turns away there"),
  )
  expect report("""
    ask size members {least}..5 "?"
    for each member
      stop
    end
    ask after text "?"
    """)
    == expected
}

test "a question may pass if only an impossible test of several answers leads to it" {
  (limit, expected) = each(
    ("n", ""),
    ("9", "6: no path reaches `after`: every path that gets to line 5 turns away there"),
  )
  expect report("""
    ask n members 1..9 "?"
    for each member
      ask w yes/no "?"
    end
    if count(w) <= {limit} stop
    ask after text "?"
    """)
    == expected
}

// Which reads are safe

test "a skipped answer can only be read where the conditions show that it was given" {
  (last_line, is_safe) = each(
    ("if works stop", false),
    (`say "{works}"`, false),
    (`ask why text "{works}?"`, false),
    ("if age >= 15 and works stop", true),
    ("if age >= 14 and works stop", false),
    ("if works and age >= 15 stop", false),
    ("if age < 18 or works stop", true),
    ("if age > 18 or works stop", false),
    ("if answered(works) and works stop", true),
    ("if asked(works) and works stop", true),
    ("if asked(age) and works stop", false),
    (`ask own number 0..1 "{own}?"`, false),
  )
  expect refused_lines("""
    ask age number 0..120 "?"
    if age < 15 goto done
    ask works yes/no "?"
    done:
    {last_line}
    """)
      .is_empty()
    == is_safe
}

test "one member's answer doesn't stand in for another's" {
  (guard, text, expected) = each(
    ("age < 15", `{pay}`, "ok"),
    ("age[1] < 15", `{pay}`, "refused"),
    ("age < 15", `{pay[1]}`, "refused"),
    ("age[1] < 15", `{pay[1]}`, "ok"),
    ("not answered(pay[1])", `{pay}`, "refused"),
    ("not answered(pay[1]) or member > 1", `{pay}`, "ok"),
    ("not any(age >= 15)", `{pay}`, "refused"),
    ("any(age < 15)", `{pay}`, "ok"),
  )
  lines = refused_lines("{adults_pay}\nfor each member\nif {guard} next\nsay \"{text}\"\nend")
  expect lines == if expected == "ok" { [] } else { [9] }
}

test "an earlier member's answer doesn't count for a question that's further down the loop" {
  (name, is_safe) = each(("age", false), ("age[1]", true), ("age[2]", false))
  expect refused_lines("""
    ask size members 1..5 "?"
    for each member
      if member > 1 and {name} > 5 next
      ask age number 0..120 "?"
    end
    """)
      .is_empty()
    == is_safe
}

test "after a loop that may have run zero times" {
  (condition, is_safe) = each(
    ("age[1] > 60", false),
    ("size > 0 and age[1] > 60", true),
    ("size > 0 and age[2] > 60", false),
    ("any(age < 5) and age[1] > 60", true),
    ("all(age >= 15) and pay[1] > 0", false),
    ("count(age >= 15) > 4 and pay[5] > 0", true),
    ("sum(age) > 60", true),
    ("sum(pay) > 60", false),
    ("sum(pay where age >= 15) > 60", true),
  )
  expect refused_lines("{adults_pay}\nif {condition} stop").is_empty() == is_safe
}

test "leaving a loop early skips the later members" {
  expect refused_lines("""
    ask size members 1..5 "?"
    for each member
      ask tired yes/no "?"
      if tired goto done
    end
    if any(tired) stop
    done:
    if tired[1] stop
    if any(tired) stop
    """)
    == [9]
}

test "a loop and an aggregate read the number of members" {
  expect refused_lines("""
    ask home yes/no "?"
    if not home goto members
    ask size members 0..5 "?"
    members:
    for each member
    end
    if count(member > 1) > 0 stop
    """)
    == [5, 7]
}

test "a sum that did the skipping can be repeated inside a loop" {
  expect report("""
    ask consent yes/no "?"
    if not consent stop
    {adults_pay}
    if sum(pay where answered(pay)) > 500 goto rich
    ask aid yes/no "?"
    rich:
    for each member
      if sum(pay where answered(pay)) > 500 next
      say "\{aid}"
    end
    """)
    == ""
}

test "an answer that may be unknown or refused is only read where it's shown to have a value" {
  (expression, is_safe) = each(
    ("pay", false),
    ("works", false),
    ("pay|", true),
    ("works[1]|unsaid", true),
    ("works[2]|unsaid", false),
    ("asked(pay) and pay > 0", false),
    ("answered(pay) and pay > 0", true),
    ("answered(works) and pay > 0", false),
    ("answered(pay[1]) and pay > 0", false),
    ("answered(pay[1]) and member == 1 and pay > 0", true),
    ("count(works)", false),
    ("any(works)", false),
    ("all(works)", false),
    ("all(not answered(works) or works)", true),
    ("sum(pay)", false),
    ("any(answered(pay)) and sum(pay) > 0", false),
    ("all(answered(pay)) and sum(pay) > 0", true),
    ("sum(pay where answered(pay))", true),
    ("sum(pay where not refused(pay))", false),
    ("unknown(pay) or pay > 0", false),
    ("unknown(pay) or refused(pay) or pay > 0", true),
    ("refused(works) or works", true),
    ("refused(works[1]) or works", false),
    ("refused(works[1]) or works[1]", true),
    ("refused(works[2]) or works[2]", false),
    ("unknown(pay[9]) or refused(pay[2]) or asked(pay[3])", true),
  )
  lines = refused_lines("{withheld_pay}\nfor each member\nsay \"\{{expression}}\"\nend")
  expect lines == if is_safe { [] } else { [7] }
}

test "ruling out one reply leaves the other" {
  (tested, left) = each(("unknown", "refused"), ("refused", "unknown"))
  expect report("""
    ask pay number 0..9999 or unknown or refused "Pay?"
    if {tested}(pay) stop
    if pay > 500 stop
    ask help yes/no "Help?"
    """)
    == """
      3: `pay` may have no answer here, as on this path:
        line 1: pay = /{left}
        line 3: reads pay, which was {left}
      """
}

test "the words after a bar don't stand in for a skipped answer" {
  expect report("""
    ask home yes/no "At home?"
    if not home goto bye
    ask name text or refused "Name?"
    bye:
    say "Goodbye, \{name|friend}."
    """)
    == """
      5: `name` may have no answer here, as on this path:
        line 1: home = no
        line 2: goto bye
        line 5: reads name, which wasn't asked
      """
}

// The paths that are shown

test "a refusal shows the answers and jumps that skip the question" {
  expect report("""
    ask street text "?"
    ask tenure one of own, rent, other "?"
    if tenure == own stop
    if tenure == other goto done
    ask cost number 0..9999 "?"
    done:
    say "\{cost}"
    """)
    == """
      7: `cost` may have no answer here, as on this path:
        line 2: tenure = other
        line 4: goto done
        line 7: reads cost, which wasn't asked
      """
}

test "a path shows each member's turn" {
  expect report("{adults_pay}\nfor each member\nif answered(pay[1]) and pay > 0 stop\nend") == """
    8: `pay` may have no answer here, as on this path:
      line 1: size = 2
      line 2: member 1 begins
      line 3: age[1] = 15
      line 5: pay[1] = 0
      line 2: member 2 begins
      line 3: age[2] = 0
      line 4: next
      line 2: the loop has no members left
      line 7: member 1 begins
      line 7: member 2 begins
      line 8: reads pay[2], which wasn't asked
    """
}

test "a path shows a loop that ran zero times" {
  expect report("{adults_pay}\nif age[1] > 60 stop") == """
    7: `age` may have no answer here, as on this path:
      line 1: size = 0
      line 2: the loop has no members left
      line 7: reads age[1], which wasn't asked
    """
}

test "a path shows the reply that has no value, and a text that has to be answered" {
  reply = each("unknown", "refused")
  expect report("""
    ask name text or refused "?"
    ask pay number 0..9999 or {reply} "?"
    if answered(name) and pay > 500 stop
    """)
    == """
      3: `pay` may have no answer here, as on this path:
        line 1: name = some text
        line 2: pay = /{reply}
        line 3: reads pay, which was {reply}
      """
}

test "a path that passes an earlier bad read says what it took that answer to be" {
  expect report("""
    if early goto done
    ask early yes/no "?"
    ask late text "?"
    done:
    say "\{late}"
    """)
    .ends_with("""
      5: `late` may have no answer here, as on this path:
        line 1: suppose early = yes, though it wasn't asked
        line 1: goto done
        line 5: reads late, which wasn't asked
      """)
}

test "a path that passes an earlier read of a refused answer says what it took it to be" {
  expect report("""
    ask pay number 0..9999 or refused "?"
    if pay > 500 and not answered(pay) goto done
    ask late text "?"
    done:
    say "\{late}"
    """)
    .ends_with("""
      5: `late` may have no answer here, as on this path:
        line 1: pay = /refused
        line 2: suppose pay = 501, though it was refused
        line 2: goto done
        line 5: reads late, which wasn't asked
      """)
}

test "a path that rests on caution says so" {
  expect report("""
    ask a number 0..9 "?"
    ask b number 0..9 "?"
    if a < b goto done
    ask c yes/no "?"
    done:
    if a == 9 and c stop
    """)
    == """
      6: `c` may have no answer here, as on this path:
        line 1: a = 9
        line 3: suppose that the condition is true
        line 3: goto done
        line 6: reads c, which wasn't asked
        The checker doesn't relate a sum, or a test of several answers, to the other conditions, so this path may be impossible.
        If it is, test `answered(c)` before the read.
      """
}

test "a path through a sum is a real household's" {
  expect report("""
    ask size members 0..2 "How many live here?"
    for each member
      ask pay number 0..1000 "Pay?"
    end
    if sum(pay) > 1999 goto done
    ask aid yes/no "Do you get aid?"
    done:
    say "Aid: \{aid}"
    """)
    == """
      8: `aid` may have no answer here, as on this path:
        line 1: size = 2
        line 2: member 1 begins
        line 3: pay[1] = 1000
        line 2: member 2 begins
        line 3: pay[2] = 1000
        line 2: the loop has no members left
        line 5: goto done
        line 8: reads aid, which wasn't asked
      """
}

test "a path through a test of several answers is a real household's" {
  expect report("""
    ask income number 0..1000 "Income?"
    ask rent number 999..2000 "Rent?"
    if rent < income goto done
    ask aid yes/no "Do you get aid?"
    done:
    say "Aid: \{aid}"
    """)
    == """
      6: `aid` may have no answer here, as on this path:
        line 1: income = 1000
        line 2: rent = 999
        line 3: goto done
        line 6: reads aid, which wasn't asked
      """
}

test "a real household's path has its unknown and refused replies" {
  expect report("""
    ask size members 2..2 "?"
    for each member
      ask pay number 0..1000 or unknown "?"
    end
    if sum(pay where answered(pay)) < 1000 stop
    say "\{pay[1]}"
    """)
    == """
      6: `pay` may have no answer here, as on this path:
        line 1: size = 2
        line 2: member 1 begins
        line 3: pay[1] = /unknown
        line 2: member 2 begins
        line 3: pay[2] = 1000
        line 2: the loop has no members left
        line 6: reads pay[1], which was unknown
      """
}

test "a real household's path avoids an earlier bad read, if it can" {
  expect report("""
    {adults_pay}
    if sum(pay) > 500 goto done
    ask aid yes/no "?"
    done:
    say "\{aid}"
    """)
    .ends_with("""
      10: `aid` may have no answer here, as on this path:
        line 1: size = 1
        line 2: member 1 begins
        line 3: age[1] = 15
        line 5: pay[1] = 501
        line 2: the loop has no members left
        line 7: goto done
        line 10: reads aid, which wasn't asked
      """)
}

test "the 21st bad read gets no path" {
  says = "say \"\{late}\"\n".repeat(21)
  expect report("{says}ask late text \"?\"").ends_with("""
    20: `late` may have no answer here, as on this path:
      line 20: reads late, which wasn't asked
    21: `late` may have no answer here (path not shown)
    """)
}

test "only a report's first 20 bad reads get a path, in whatever order they're found" (seed: u32) {
  var rng = random.new(seed), expected = List<Text>()
  var source = "ask size members 0..4 \"?\"\nfor each member\n"
  for block in 0..rng.below(40) {
    // Each read goes wrong in one member's turn. The block's other question is unreachable.
    source.add("""
      if member == {1 + rng.below(4)} goto read{block}
      ask a{block} text "?"
      read{block}: say "\{a{block}}"
      goto after{block}
      ask b{block} text "?"
      after{block}:

      """)
    line = 5 + 6 * block
    ending = if block < max_paths { ", as on this path:" } else { " (path not shown)" }
    expected.push("{line}: `a{block}` may have no answer here{ending}")
    expected.push(
      "{line + 2}: no path reaches `b{block}`: every path that gets to line {line + 1} turns away there"
    )
  }

  findings = find_mistakes(parser.parse("{source}end"))
  expect headlines(findings) == expected
  for finding in findings {
    steps = finding.steps()
    expect steps.is_empty() == not finding.announces_path()
    last = steps.last() else continue
    expect last.starts_with("line {finding.line}: reads a{(finding.line - 5) / 6}[")
  }
}

// The limit on work

test "a script that takes too much work is refused" {
  expect report("ask size members 0..99 \"?\"\nfor each member\nend", max_steps: 50)
    == "2: {too_complex}"
}

test "giving up shows the bad read that was found, and calls nothing unreachable" {
  source = """
    ask size members 1..99 "?"
    for each member
      ask home yes/no "?"
      if not home goto bye
      ask name text "?"
      bye:
      say "\{name}"
    end
    ask rooms number 1..9 "?"
    """
  shown = report(source, max_steps: 200)
  expect shown.ends_with(too_complex) and shown.cut_last('\n').0 == """
    7: `name` may have no answer here, as on this path:
      line 2: member 1 begins
      line 3: home[1] = no
      line 4: goto bye
      line 7: reads name[1], which wasn't asked
    """
}

test "answers that are read long after their replies were tested don't tangle the paths" {
  names = List.filled_by(60, index => "q{index}")
  expect report("""
    {names.map(name => "ask {name} yes/no or unknown or refused \"?\"").join("\n")}
    if {names.map(name => "refused({name})").join(" and ")} stop
    if {names.map(name => "answered({name}) and {name}").join(" or ")} stop
    """)
    == ""
}

test "a loop that skips children can stop on a running total" {
  expect report("""
    ask size members 1..30 "?"
    for each member
      ask age number 0..120 "?"
      if age < 15 next
      ask pay number 0..9999 "?"
      if sum(pay where answered(pay)) > 5000 stop
    end
    """)
    == ""
}

test "any running total can leave a loop of 30 members, in a hundredth of the usual steps" {
  set_time_limit(120s)
  is_enough = each(
    "sum(pay where answered(pay)) > 5000",
    "sum(pay where answered(pay)) >= wanted + age[1]",
    "count(answered(pay) and pay > 0) == wanted",
    "count(not asked(pay)) < wanted",
    "count(asked(pay)) >= size or sum(age where answered(age)) > 500",
  )
  leaves = "if {is_enough} {each("stop", "goto done")}"
  skips = each("if age < 15 next", "if age < 15 or age > 65 goto last")
  asks = `ask pay number 0..9999 or refused "?"`
  source = """
    ask size members 1..30 "?"
    ask wanted number 0..30 "?"
    for each member
      ask age number 0..120 "?"
      {skips}
      {each("{asks}\n{leaves}", "{leaves}\n{asks}")}
      last:
    end
    done:
    ask rooms number 1..9 "?"
    """
  max_steps = default_max_steps / 100
  expect report(source, max_steps) == ""
  expect headlines(find_mistakes(parser.parse("{source}\nsay \"\{age[2]}\""), max_steps))
    == ["12: `age` may have no answer here, as on this path:"]
}

test "running totals don't tangle the paths if each is in a section that a household may skip" {
  set_time_limit(120s)
  sections = List.filled_by(20, n => """
    ask has{n} yes/no "?"
    if not has{n} goto after{n}
    for each member
      ask pay{n} number 0..9999 "?"
      if sum(pay{n} where answered(pay{n})) > 5000 stop
    end
    after{n}:
    """)

  // The first limit leaves few steps to spare.
  max_steps = each(100_000, 1_000_000)
  expect report("ask size members 1..5 \"?\"\n{sections.join("\n")}", max_steps) == ""
}

// Random scripts, compared with the model

test "the checker agrees with trying every household, and its paths are real" {
  set_time_limit(240s)
  var passed = 0, with_bad_reads = 0, with_unreachable = 0
  may_withhold = each(false, true)
  for seed in 0..sample_count {
    sample = Sample(seed, may_withhold)
    households = sample.households()
    var bad_reads = Set<(Int, Int)>(), unasked = Set.of(sample.questions())
    for household in households {
      visit = sample.visit(household)
      bad_reads.extend(visit.bad_reads)
      for (question, _) in visit.asked { _ = unasked.swap_remove(question) }
    }

    var refused_reads = Set<(Int, Int)>(), unreachable = Set<Int>()
    for finding in find_mistakes(parser.parse(sample.source())) {
      if finding.is_unreachable_question() {
        unreachable.add(finding.question())
        continue
      }

      refused_reads.add(finding.read())
      if refused_reads.size > max_paths { continue }
      if sample.is_exact or not finding.has_caution() {
        household = finding.household_on_path(sample, households[0])
        expect sample.visit(household).bad_reads.has(finding.read())
      }
    }

    expect refused_reads.has_all(bad_reads) and unasked.has_all(unreachable)
    if sample.is_exact { expect refused_reads == bad_reads and unreachable == unasked }
    if not refused_reads.is_empty() { with_bad_reads += 1 }
    if not unreachable.is_empty() { with_unreachable += 1 }
    if refused_reads.is_empty() and unreachable.is_empty() { passed += 1 }
  }

  // The samples are of every sort.
  expect passed > 50 and with_bad_reads > 50 and with_unreachable > 50
}

test "wherever the steps run out, the bad reads so far are reported, and nothing else" {
  set_time_limit(240s)
  may_withhold = each(false, true)
  var cut_short = 0
  for seed in 0..sample_count / 3 {
    sample = Sample(seed, may_withhold)
    parsed = parser.parse(sample.source())
    full = find_mistakes(parsed)
    bad_reads = reads_among(full)
    var max_steps = 1
    loop {
      findings = find_mistakes(parsed, max_steps)
      max_steps += 1 + max_steps / 4
      if findings.last()?.message != too_complex {
        expect headlines(findings) == headlines(full)
        break
      }

      // It has been through all that comes before the line, or before the loop that the line is in.
      last = findings.size - 1
      stopped_at = parsed.statements[findings[last].line - 1]
      done_before = if stopped_at.in_loop is some(begin) { begin + 1 } else { stopped_at.line }
      shown = headlines(findings[..last])
      for read in bad_reads {
        expect read.line >= done_before or shown.has(read.headline())
      }

      for finding in findings[..last] {
        expect bad_reads.any(read => {
          if sample.is_exact { read == finding } else { read.headline() == finding.headline() }
        })
      }

      if last > 0 { cut_short += 1 }
    }
  }

  expect cut_short > 100
}

data SampleRead { seed: Int, may_withhold: Bool, read: (Int, Int) }

// Only a statement's first bad read of a question is searched for (see NOTES.md). In this one
// sample, that read is impossible and a later one is real, so the path keeps its caution.
const unsearched_read = SampleRead { seed: 1237, may_withhold: true, read: (13, 12) }

test "a real bad read gets a path that every household with the answers shown takes" {
  set_time_limit(240s)
  may_withhold = each(false, true)
  for seed in 0..sample_count {
    sample = Sample(seed, may_withhold)
    households = sample.households()
    var bad_reads = Set<(Int, Int)>()
    for household in households { bad_reads.extend(sample.visit(household).bad_reads) }

    refused = reads_among(find_mistakes(parser.parse(sample.source())))
    for finding in refused.first_items(max_paths) {
      read = finding.read()
      is_found = bad_reads.has(read) and SampleRead { seed, may_withhold, read } != unsearched_read
      expect finding.has_caution() == not is_found
      if not is_found { continue }

      // The answers that aren't shown mustn't matter.
      last_pick = 20
      for pick in 0..=last_pick {
        others = households[(households.size - 1) * pick / last_pick]
        expect finding.is_path_taken(sample, others)
      }
    }
  }
}

test "with a loop's totals among the members, the report is as good" {
  set_time_limit(240s)
  may_withhold = each(false, true)
  var compared = 0
  for seed in 0..4 * sample_count {
    sample = Sample(seed, may_withhold)
    if sample.is_exact { continue }
    parsed = parser.parse(sample.source())
    var usual = Walk(parsed, Plan(ample_steps))
    usual.visit_all()
    second_plan = usual.meaning.formulas.plan.next() else continue
    expect second_plan.puts_totals_with_members()
    var moved = Walk(parsed, second_plan)
    moved.visit_all()
    compared += 1

    expect moved.steps.map(step => (step.line, step.event))
      == usual.steps.map(step => (step.line, step.event))
    expect moved.unsafe_reads.keys() == usual.unsafe_reads.keys()
    expect moved.unreachable_questions() == usual.unreachable_questions()
    expect doubts.questions_in_doubt(moved.meaning) == doubts.questions_in_doubt(usual.meaning)
    for mistake in moved.report([]).first_items(max_paths) {
      finding = Finding(mistake)
      expect finding.has_caution() or finding.is_path_taken(sample, sample.households()[0])
    }
  }

  expect compared > 50
}

test "repeating the condition that skipped a question makes it safe to read, in a loop or not" {
  set_time_limit(240s)
  may_withhold = each(false, true)
  for seed in 0..sample_count {
    sample = Sample(seed, may_withhold)
    condition = sample.aggregate_test(seed) else continue
    source = """
      {sample.source()}
      if {condition} goto skipped
      ask extra yes/no "?"
      skipped:
      for each member
        if not {condition} and extra next
      end
      if not {condition} and extra stop
      """
    expect not report(source).contains("`extra` may have no answer")
  }
}
