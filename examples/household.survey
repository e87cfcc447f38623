# A short household survey.
ask consent yes/no "May we ask about your household?"
if not consent stop

ask size members 0..20 "How many people live here?"
for each member
  ask name text or refused "What is the name of member {member}?"
  ask age number 0..120 "How old is {name|this person}?"
  if member == 1 next
  ask relation one of partner, child, other "How is {name|this person} related to {name[1]|the first member}?"
end

for each member
  if age < 15 next  # Children skip the job questions.
  ask works yes/no "Does {name|this person} have a job?"
  if not works next
  ask pay number 0..100000 or unknown or refused "What does {name|this person} earn in a month?"
  if not unknown(pay) next
  ask band one of low, middle, high or unknown or refused "Roughly how much?"
end

if not any(age >= 15 and works) goto housing
say "The household earns {sum(pay where answered(pay))} a month."
if all(answered(pay) or not asked(pay)) goto housing
say "That leaves out the pay of {count(unknown(pay) or refused(pay))} of its members."

housing:
ask tenure one of own, rent "Is the home owned or rented?"
if tenure == own stop
ask rent number 0..100000 "What is the monthly rent?"
