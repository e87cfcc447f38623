test "a variable keeps its position, and its tier comes before its age" (a: u32, b: u32) {
  tiers: List<Tier> = [:member(1), :member(2), :member(member_limit), :size, :household]
  for rank, tier in tiers {
    expect position_of(numbered(tier, a)) == a
    expect (numbered(tier, a) > numbered(tier, b)) == (a > b)
    for lower in tiers[..rank] { expect numbered(tier, a) > numbered(lower, b) }
  }
}
