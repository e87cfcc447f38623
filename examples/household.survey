# A short household survey.
ask consent yes/no "May we ask about your household?"
if not consent stop

ask size members 0..20 "How many people live here?"
for each member
  ask name text "What is the name of member {member}?"
  ask age number 0..120 "How old is {name}?"
  if member == 1 next
  ask relation one of partner, child, other "How is {name} related to {name[1]}?"
end

for each member
  if age < 15 next  # Children skip the job questions.
  ask works yes/no "Does {name} have a job?"
  if not works next
  ask pay number 0..100000 "What does {name} earn in a month?"
end

if not any(age >= 15 and works) goto housing
say "The household earns {sum(pay where age >= 15 and works)} a month."

housing:
ask tenure one of own, rent "Is the home owned or rented?"
if tenure == own stop
ask rent number 0..100000 "What is the monthly rent?"
