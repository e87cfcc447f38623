#!/bin/sh
# Gives the built program, $PROGRAM, large scripts and the largest household.
set -eu

fail() {
  echo "large.sh: $1" >&2
  exit 1
}

# expect_same WHAT GOT WANTED
expect_same() {
  [ "$2" = "$3" ] || fail "$1 is '$2', and should be '$3'"
}

# expect_count FILE TEXT COUNT
expect_count() {
  expect_same "the number of lines in $1 with '$2'" "$(grep -cF -- "$2" "$1")" "$3"
}

# expect_exit NAME CODE SECONDS ARGUMENT... runs the program, and writes NAME.out and NAME.err.
expect_exit() {
  name=$1 wanted=$2 seconds=$3 code=0
  shift 3
  timeout "$seconds" "$PROGRAM" "$@" > "$name.out" 2> "$name.err" || code=$?
  [ "$code" != 124 ] || fail "$name took over $seconds seconds"
  [ "$code" = "$wanted" ] || fail "$name exited with $code, not $wanted: $(head -n 3 "$name.err")"
}

# expect_pass SCRIPT SECONDS SUMMARY
expect_pass() {
  expect_exit "$1" 0 "$2" check "$1"
  expect_same "$1.out" "$(cat "$1.out")" "$1: ok, $3"
}

# expect_refusal SCRIPT SECONDS
expect_refusal() {
  expect_exit "$1" 1 "$2" check "$1"
}

# expect_too_tangled SCRIPT SECONDS
expect_too_tangled() {
  expect_refusal "$1" "$2"
  tail -n 1 "$1.err" | grep -q 'too tangled' || fail "$1.err doesn't end with 'too tangled'"
}

# expect_interview SCRIPT HOUSEHOLD LINE [OPTION...] expects the interview to show that line.
expect_interview() {
  script=$1 household=$2 line=$3
  shift 3
  expect_exit "$household" 0 60 run "$script" --household "$household" --out results "$@"
  grep -qxF "$line" "$household.out" || fail "$household.out has no line '$line'"
}

# Prints a script for up to $1 members, with $2 sections of 30 questions each. Like a real survey's,
# a section is only for some households, who may refuse it and end the interview.
long_script() {
  echo "ask size members 0..$1 \"?\""
  printf 'for each member\nask age number 0..120 "?"\nask tired yes/no "?"\nif tired stop\nend\n'
  for s in $(seq "$2"); do
    printf 'if not any(age < %d) goto after%d\n' $((s * 5)) "$s"
    printf 'ask agrees%d yes/no "?"\nif not agrees%d stop\nfor each member\n' "$s" "$s"
    for b in $(seq 10); do
      k="${s}_$b"
      printf 'ask works%s yes/no "{age}"\nif not works%s or age > 65 goto skip%s\n' "$k" "$k" "$k"
      printf 'ask pay%s number 0..9999 "?"\nask why%s text "{pay%s}"\nskip%s:\n' "$k" "$k" "$k" "$k"
    done
    printf 'end\nafter%d:\n' "$s"
  done
}

long_script 30 10 > long
expect_pass long 60 '313 questions'

# Prints a script in which only the households that meet $1 get to 3,000 questions.
behind() {
  printf 'ask a number 0..1000000 "?"\nask b number 0..1000000 "?"\nif not (%s) stop\n' "$1"
  long_script 30 100
}

behind 'a + b == 5000 and a == b' > live
expect_pass live 60 '3,105 questions'
behind 'a + b == 5001 and a == b' > dead
expect_pass dead 60 '3,105 questions, 3103 in doubt'
expect_count dead.err 'found no household' 3103

# Each of a thousand questions needs a household of its own.
{
  echo 'ask a0 number 0..1000000 "?"'
  for i in $(seq 999); do
    printf 'ask a%d number 0..1000000 "?"\nif a%d <= a%d stop\n' "$i" "$i" $((i - 1))
  done
} > rising
expect_pass rising 30 '1,000 questions'

# The search gives up in seconds, even if it has to go through a long list of options.
{
  echo "ask town one of $(seq -s ', ' -f 't%g' 20000) \"?\""
  printf 'ask a number 0..999 "?"\nask b number 0..999 "?"\nif town != t20000 or a > 0 stop\n'
  for i in $(seq 50); do printf 'if a <= b + %d stop\nask q%d text "?"\n' "$i" "$i"; done
} > towns
expect_pass towns 30 '53 questions, 50 in doubt'

cat > crowd <<'END'
ask size members 0..999 "?"
for each member
  ask age number 0..120 "?"
  if age < 15 next
  ask pay number 0..9999 "?"
end
say "total {sum(pay where age >= 15)}"
END
{
  echo 'size = 999'
  for member in $(seq 998); do printf 'age[%d] = 40\npay[%d] = 10\n' "$member" "$member"; done
  echo 'age[999] = 3'
} > answers
expect_interview crowd big 'total 9980' --answers answers
expect_count results/big.json '"answered"' 1998
expect_count results/big.json '"skipped"' 1

# Each member of the largest household may refuse, or not know.
cat > withholding <<'END'
ask size members 3..999 "?"
for each member
  ask pay number 0..9999 or unknown or refused "?"
end
say "total {sum(pay where answered(pay))}, third {pay[3]|unsaid}"
if any(unknown(pay)) or any(refused(pay)) or sum(pay) != 12345 stop
ask enough yes/no "?"
END
expect_pass withholding 30 '3 questions'
{
  echo 999
  for _ in $(seq 333); do printf '10\n/u\n/r\n'; done
} | expect_interview withholding shy 'total 3330, third unsaid'
expect_count results/shy.json '"unknown"' 333
expect_count results/shy.json '"refused"' 333

# Every member of the largest household has their age corrected, and so does the size.
{
  printf '998\n/fix size = 999\n'
  for member in $(seq 999); do printf '43\n/fix age[%d] = 34\n10\n' "$member"; done
} | expect_interview crowd fixed 'total 9990'
expect_count results/fixed.json '"value": 34' 999

# Every member of the largest household but the last is made a child at the pay question, and
# then an adult again.
{
  echo 999
  for member in $(seq 999); do
    printf '40\n'
    [ "$member" = 999 ] || printf '/fix age[%d] = 4\n/fix age[%d] = 41\n' "$member" "$member"
    printf '10\n'
  done
} | expect_interview crowd undone 'total 9990'
expect_count results/undone.json '"value": 41' 998

# Prints a script in which only the largest households get to 200 bad reads, so that each path
# goes through $1 members. $2 comes before each member's questions.
long_paths() {
  printf 'ask size members 1..%d "?"\nfor each member\nask age number 0..120 "?"\nend\n' "$1"
  printf 'for each member\n%b\nask away yes/no "?"\nif away next\n' "$2"
  for i in $(seq 200); do echo "ask q$i text \"?\""; done
  printf 'end\nif size < %d stop\n' "$1"
  for i in $(seq 200); do echo "say \"{q$i[1]}\""; done
}

# Showing the paths takes seconds too.
check_long_paths() {
  long_paths "$@" > "paths$1"
  expect_refusal "paths$1" 60
  expect_count "paths$1.err" 'may have no answer' 200
}

# The other members decide whether a member has a turn, or else what's asked in it.
check_long_paths 999 'ask tired yes/no "?"\nif tired stop'
check_long_paths 600 'if any(age < 5) next'

# Forty household answers, each paired with one of a member's, are too much to follow. The checker
# has to say so, and not run out of time or memory.
{
  echo 'ask size members 1..9 "?"'
  for i in $(seq 40); do echo "ask h$i yes/no \"?\""; done
  echo 'for each member'
  for i in $(seq 40); do printf 'ask m%d yes/no "?"\nif h%d and m%d stop\n' "$i" "$i" "$i"; done
  echo 'end'
} > tangled
expect_too_tangled tangled 120

# Prints a script with $1 sections, at each of which a member may end the interview. $2 comes before
# the name that every prompt quotes.
sections() {
  printf 'ask size members 1..30 "?"\nfor each member\nask age number 0..120 "?"\n'
  printf 'ask home yes/no "?"\n%s\nask name text "?"\nend\n' "$2"
  for s in $(seq "$1"); do
    printf 'for each member\nif age < %d next\n' "$s"
    printf 'ask go%d yes/no "{name}"\nif not go%d stop\n' "$s" "$s"
    for q in $(seq 20); do printf 'ask q%d_%d text "{name}"\n' "$s" "$q"; done
    echo end
  done
}

# One mistake makes this too much to follow to its end, but the author is still shown it.
sections 30 '' > named
expect_pass named 60 '634 questions'
sections 30 'if not home next' > nameless
expect_too_tangled nameless 60
expect_same 'the first line of nameless.err' "$(head -n 1 nameless.err)" \
  'nameless:10: `name` may have no answer here, as on this path:'
expect_count nameless.err 'no path reaches' 0

# One misplaced jump makes a bad read of each of 3,000 prompts.
{
  printf 'ask size members 1..30 "?"\nfor each member\nif member > 20 next\nask name text "?"\nend\n'
  for s in $(seq 100); do
    echo 'for each member'
    for b in $(seq 10); do
      k="${s}_$b"
      printf 'ask w%s yes/no "{name}"\nif not w%s goto k%s\n' "$k" "$k" "$k"
      printf 'ask p%s number 0..9999 "{name}"\nask y%s text "{name}"\nk%s:\n' "$k" "$k" "$k"
    done
    echo end
  done
} > misplaced
expect_refusal misplaced 15
expect_count misplaced.err 'as on this path' 20
expect_count misplaced.err 'path not shown' 2980
expect_same 'the last line of misplaced.err' "$(tail -n 1 misplaced.err)" \
  'misplaced:5203: `name` may have no answer here (path not shown)'

# A loop that skips children can be left on a running total.
cat > running <<'END'
ask size members 1..30 "?"
for each member
  ask age number 0..120 "?"
  if age < 15 next
  ask pay number 0..9999 "?"
  if sum(pay where answered(pay)) > 5000 stop
end
END
expect_pass running 10 '3 questions'
cat > earners <<'END'
ask size members 1..30 "?"
ask earners number 0..30 "?"
for each member
  ask age number 0..120 "?"
  if age < 15 next
  ask works yes/no "?"
  if count(answered(works) and works) >= earners goto housing
end
housing:
ask rooms number 1..9 "?"
END
expect_pass earners 10 '5 questions'
