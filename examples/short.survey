ask size members 1..20 "How many people live here?"
for each member
  ask age number 0..120 "How old is member {member}?"
  if age < 15 next  # Children skip the question about pay.
  ask pay number 0..9999 or refused "What do they earn in a month?"
end
say "The household earns at least {sum(pay where answered(pay))}."
