import /test/audit { Audit }
import /test/districts
import /test/plain

test "a limited stock is shared fairly, and none is left that could go" (seed: u64, size: u8) {
  for district in [districts.awkward(seed, size % 16), districts.many_bridges(seed, size % 16)] {
    sheets = Audit(districts.with_stock(district, seed))
    expect sheets.broken_stock_rule() == none
    expect sheets.missed_village() == none
    expect sheets.passed_over_village() == none
    expect sheets.stranded_village() == none
    expect sheets.slighted_village() == none
    expect sheets.misreported_village() == none
  }
}

test "with a stock, the rounds are the plain version's" (seed: u64, size: u8) {
  for district in [districts.awkward(seed, size % 16), districts.road_map(seed, size % 16)] {
    problem = districts.with_stock(district, seed)
    expect plan(problem, Travel(problem)).rounds() == plain.rounds(problem)
  }
}
