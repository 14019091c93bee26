part of pricing

// A deal that's shown with a saving was earned at least once.
proof fn no_saving_without_a_set(plan: [Pick], lines: [Line], deals: [Deal], at: Size) {
  require keeps_the_rules(plan, lines, deals), at < deals.size

  spec picks = picks_of(plan, at)
  claim sets_in(picks, deals[at]) > 0 or cents_saved(picks, deals[at], lines) == 0

  if picks.first() is some(pick) {
    prove units_for_part(picks, pick.part) > 0
    prove are_whole_sets(picks, deals[at]) and is_listed(pick, lines, deals)
  } else {
    prove unit_prices(picks, lines).size == 0
  }
}
