fn search_budget(arguments: Str) -> Int { Options.parse(arguments.words().list()).plan().budget }

test "two checks are held back for each place, or half of the budget if that's less" {
  expect search_budget("--budget 1000001") == 1_000_001
  expect search_budget("--budget 1000001 --within 1 --shortlist 1") == 1_000_001 - 307_328
  expect search_budget("--budget 1000001 --within 1 --shortlist 2") == 500_001
  expect search_budget("--budget 1000001 --within 1 --shortlist {Int.max_value()}") == 500_001
}

test "the smallest budgets and the longest trial that leave room for checks are accepted" {
  expect search_budget("--within 1 --budget 307328") == 153_664
  expect search_budget("--within 50 --budget 2048") == 2048 - 2 * 5 * 62
  expect search_budget("--first-games 4294813631 --levels 1 --budget 9000000000 --within 1")
    == 9_000_000_000 - 1_536_640
}
