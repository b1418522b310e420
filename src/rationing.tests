import /test/audit { Audit }
import /test/districts

test "a limited stock is shared fairly, and none is left that could go" (seed: u64, size: u8) {
  for district in [districts.awkward(seed, size % 16), districts.many_bridges(seed, size % 16)] {
    sheets = Audit(districts.with_stock(district, seed))
    expect sheets.broken_stock_rule() == none
    expect sheets.missed_village() == none
    expect sheets.passed_over_village() == none
    expect sheets.stranded_village() == none
    expect sheets.slighted_village() == none
    expect sheets.misreported_village() == none
  }
}
