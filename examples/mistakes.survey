# This script has three mistakes.
ask size members 0..20 "How many people live here?"
for each member
  ask age number 0..120 "How old is member {member}?"
  if age < 15 goto school
  ask job text "What is their job?"
  school:
  ask studies yes/no "Do they study, besides being a {job}?"
  if age <= 120 next
  ask secret text "What is their secret?"
end
say "The first member is {age[1]}."
