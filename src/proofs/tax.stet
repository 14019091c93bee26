// Lemmas that tie the tax's portions to the savings that rules.stet defines.
part of tax

spec fn shelf_cents(pick: Pick, lines: [Line]) -> Int { cents_at(lines, pick.line) * pick.count }

spec fn are_at_one_price(picks: [Pick], lines: [Line]) -> Bool {
  picks.size > 0 and every pick in picks {
    pick.line < lines.size and cents_at(lines, pick.line) == cents_at(lines, picks[0].line)
  }
}

proof fn shelf_cents_of_line(plan: [Pick], lines: [Line], at: Size) {
  claim plan.sum(pick => if pick.line < at + 1 { shelf_cents(pick, lines) } else { 0 })
    == plan.sum(pick => if pick.line < at { shelf_cents(pick, lines) } else { 0 })
      + cents_at(lines, at) * units_from_line(plan, at)

  if plan.size > 0 { shelf_cents_of_line(plan[..plan.size - 1], lines, at) }
}

proof fn shelf_cents_of_deal(plan: [Pick], lines: [Line], at: Size) {
  claim plan.sum(pick => if pick.deal >= at { shelf_cents(pick, lines) } else { 0 })
    == plan.sum(pick => if pick.deal >= at + 1 { shelf_cents(pick, lines) } else { 0 })
      + picks_of(plan, at).sum(pick => shelf_cents(pick, lines))

  if plan.size > 0 { shelf_cents_of_deal(plan[..plan.size - 1], lines, at) }
}

// What a multi-buy gives away of a run of picks at one price, which follows the ones that are done.
proof fn one_more_price(
  done: [Pick],
  run: [Pick],
  lines: [Line],
  buy: Quantity,
  pay_for: Quantity,
) {
  require are_at_one_price(run, lines)

  spec before = prices_by_pick(done, lines)
  spec units = run.sum(pick => pick.count)
  spec free =
    free_places(before.size + units, buy, pay_for) - free_places(before.size, buy, pay_for)
  claim 0 <= free <= units
  claim prices_by_pick(done + run, lines).size == before.size + units
  claim free_cents(prices_by_pick(done + run, lines), buy, pay_for)
    == free_cents(before, buy, pay_for) + cents_at(lines, run[0].line) * free

  free_places_grow(before.size, units, buy, pay_for)
  prices_of_run(run, lines, cents_at(lines, run[0].line))
  free_cents_of_copies(before, cents_at(lines, run[0].line), units, buy, pay_for)
}

proof fn prices_of_run(run: [Pick], lines: [Line], cents: Int) {
  require every pick in run { cents_at(lines, pick.line) == cents }
  claim prices_by_pick(run, lines) == copies(cents, run.sum(pick => pick.count))

  if run.size > 0 { prices_of_run(run[..run.size - 1], lines, cents) }
}

proof fn free_places_grow(taken: Int, units: Int, buy: Quantity, pay_for: Quantity) {
  require units >= 0
  claim 0 <= free_places(taken + units, buy, pay_for) - free_places(taken, buy, pay_for) <= units

  if units > 0 { free_places_grow(taken, units - 1, buy, pay_for) }
}

proof fn runs_make_up(row: [Pick], key: fn(Pick) -> Amount?) {
  claim row.chunks_by(key).flat_map(run => run) == row

  if row.size > 0 { runs_make_up(row[row.chunks_by(key)[0].size..], key) }
}
