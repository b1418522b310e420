import /test/audit { Audit }
import /test/districts
import /test/plain
import /test/replans

test "a limited stock is shared fairly, and none is left that could go" (seed: u64, size: u8) {
  for district in [districts.awkward(seed, size % 16), districts.many_bridges(seed, size % 16)] {
    sheets = Audit(districts.with_stock(district, seed))
    expect replans.broken_share_rule(sheets) == none
    expect sheets.broken_call_rule() == none
    expect sheets.broken_priority_rule() == none
    expect sheets.broken_takeover_rule() == none
    expect sheets.broken_claim_rule() == none
    expect sheets.broken_reason_rule() == none
  }
}

test "with a stock, the rounds are the plain version's" (seed: u64, size: u8) {
  for district in [districts.awkward(seed, size % 16), districts.road_map(seed, size % 16)] {
    problem = districts.with_stock(district, seed)
    expect plan(problem, Travel(problem)).rounds() == plain.rounds(problem)
  }
}
