// Random sales, taken through the real command a visit at a time, as a clerk would. Each statement
// is read back from its text, and compared with the brute-force model.
import json
import random
import server/scenarios { run_command }
import ./budget { max_steps }
import ./main
import ./model
import ./money { Money }
import ./order { Item, Line }
import ./pricing
import ./promotions { Promotion }
import ./sale { Visit }
import ./tax { Levy }
import ./tax_model
import ./ties { favor_purchase }

// The file is spelled out here as README.md gives it, so that a change to the format is noticed.
data SaleFile {
  order: List<Line>,
  paid: Money,
  tax_paid: Money? = none,
  delivery: Money? = none,
  promotions: List<Promotion>,
  entries: List<Text>,
}

fn SaleFile.text(self) -> Text {
  lines = @order.map(line => {
    rate = line.tax_rate.map(rate => ", \"tax_rate\": {rate}") else ""
    "\{\"sku\": \"{line.sku}\", \"price\": {line.price}, \"quantity\": {line.quantity}{rate}}"
  })

  tax_paid = @tax_paid.map(tax => " \"tax_paid\": {tax},") else ""
  delivery = @delivery.map(charge => " \"delivery\": {charge},") else ""
  offers =
    List.filled_by(@promotions.size, at => "\{\"name\": \"#{at}\", {terms_of(@promotions[at])}}")
  """
    \{"order": [{lines.join(",")}], "paid": {@paid},{tax_paid}{delivery}
     "promotions": [{offers.join(",")}], "returns": [{@entries.join(",")}]}
    """
}

// The delivery is usually added to the payment. Otherwise it takes up some or all of the payment,
// which leaves the items underpaid.
fn SaleFile.add_random_delivery(edit self, edit rng: random.Rng) {
  charge = if rng.chance(0.1) { Money(0) } else { Money.units(rng.below(1500)) }
  if rng.chance(0.7) { @paid += charge }
  @delivery = min(charge, @paid - (@tax_paid else 0))
}

fn SaleFile.delivery_on(self, kept: [Line]) -> Money {
  if kept.sum(line => line.quantity) == 0 { 0 } else { @delivery else 0 }
}

fn terms_of(promotion: Promotion) -> Text {
  match promotion {
    :multi_buy(offer) => "\"type\": \"multi_buy\", {skus_member(offer.skus)}, \"buy\": {offer.buy}, \"pay_for\": {offer.pay_for}"
    :bundle(offer) => {
      parts = offer.parts.map(part => "\{{skus_member(part.skus)}, \"quantity\": {part.quantity}}")
      "\"type\": \"bundle\", \"price\": {offer.price}, \"parts\": [{parts.join(",")}]"
    }
    :amount_off(offer) =>
      "\"type\": \"amount_off\", \"above\": {offer.above}, \"amount\": {offer.amount}"
    :percent_off(offer) =>
      "\"type\": \"percent_off\", \"above\": {offer.above}, \"percent\": {offer.percent}"
  }
}

fn skus_member(skus: [Text]) -> Text { "\"skus\": [{skus.map(sku => "\"{sku}\"").join(",")}]" }

// The statement's sections, as lines with one space between their words.
fn sections_of(statement: Str) -> List<List<Text>> {
  statement.split_text("\n\n")
    .map(section => section.lines().map(line => line.words().list().join(" ")))
}

fn shelf_price(lines: [Line]) -> Money { lines.sum(line => line.price * line.quantity) }

fn expect_kept(section: [Text], kept: [Line]) {
  rows = kept
    .filter(line => line.quantity > 0)
    .map(line => "{line.sku} {line.quantity} x {line.price} {line.price * line.quantity}")
  expect section[0] == if rows.is_empty() { "Kept: nothing" } else { "Kept:" }
  expect section[1..] == rows
}

// When combinations tie, the model can't say which is shown. So this checks that each column adds
// up to the model's saving, and that each row is one that its own promotion could give.
fn expect_deals(section: [Text], sale: SaleFile, kept: [Line]) {
  var saved_before: Money = 0, saved_now: Money = 0, last_shown = -1
  for row in section[1..] {
    words = row.words().list()
    at = number(words[0].trim_prefix("#"))
    expect at > last_shown
    last_shown = at

    [times_before, "->", times_now, before, now] =
      words.last_items(5) else panic("a row has five figures")
    expect words[1..words.size - 5].join(" ")
      == expected_outcome(number(times_before), number(times_now))
    expect_possible(sale.promotions[at], sale.order, number(times_before), money(before))
    expect_possible(sale.promotions[at], kept, number(times_now), money(now))
    saved_before += money(before)
    saved_now += money(now)
  }

  expect section[0]
    == if section.size == 1 {
      "Deals: none"
    } else {
      "Deals: Outcome Times Saved at purchase Saves now"
    }

  expect saved_before == shelf_price(sale.order) - model.cheapest_price(sale.order, sale.promotions)
  expect saved_now == shelf_price(kept) - model.cheapest_price(kept, sale.promotions)
}

table expected_outcome(times_before: Int, times_now: Int) -> Str {
  0 | 0 => "shouldn't be shown"
  0 | _ => "new"
  _ | 0 => "lost"
  _ | _ => if times_now >= times_before { "survived" } else { "partly survived" }
}

// No promotion saves more beside others than it would alone.
fn expect_possible(promotion: Promotion, basket: [Line], times: Int, saving: Money) {
  expect (times > 0) == (saving > 0)
  expect saving <= shelf_price(basket) - model.cheapest_price(basket, [copy promotion])
}

fn number(text: Str) -> Int { text.to_int() else panic("{text} should be a number") }
fn money(text: Str) -> Money { Money.units(number(text.replace(".", ""))) }

// Takes some units out of what's kept, and gives the command line that returns them.
fn bring_some_back(edit kept: List<Line>, edit rng: random.Rng) -> Text {
  var arguments = "-"
  for edit line in kept {
    count = if rng.chance(0.5) { rng.between(0, line.quantity) } else { 0 }
    line.quantity -= count
    if count > 0 { arguments.add(" {line.sku}={count}") }
  }

  arguments
}

// Returns some of the kept units, and pastes the printed entry into the file. `held` is what the
// customer has had back so far.
fn visit(edit sale: SaleFile, edit kept: List<Line>, edit held: Money, edit rng: random.Rng) {
  arguments = bring_some_back(edit kept, edit rng)
  run = run_command(arguments, input: sale.text())
  expect run.exit_code == 0 and run.stderr == ""
  sections = sections_of(run.stdout)
  expect_kept(sections[0], kept)
  expect_deals(sections[1], sale, kept)

  price = model.cheapest_price(kept, sale.promotions)
  delivery = sale.delivery_on(kept)
  due = max(sale.paid - price - delivery, 0)
  var totals: List<Text> = [
    "Paid {sale.paid}",
    "Price of kept items {price}",
    "Total refund {due}",
    "Refunded earlier {held}",
    if held > due { "CUSTOMER OWES BACK {held - due}" } else { "REFUND NOW {due - held}" },
  ]

  if sale.delivery is not none { totals.insert(2, "Delivery {delivery}") }
  expect sections[2] == totals

  expect run.stdout.contains("Note: the whole order")
    == (sale.paid != model.cheapest_price(sale.order, sale.promotions) + (sale.delivery else 0))
  expect run.stdout.contains("Note: the kept items cost more") == (price + delivery > sale.paid)
  expect run.stdout.contains("Note: the earlier refunds come to more") == (held > due)
  expect doubts_in(run.stdout) == expected_doubts(sale, Held { money: held })

  has_entry = arguments != "-" or held != due
  expect run.stdout.contains("add this to the sale's") == has_entry
  if has_entry { sale.entries.push(sections[sections.size - 1][1]) }
  held = due

  // Now and then, a clerk hands out too much.
  if rng.chance(0.2) {
    extra = Money.units(rng.between(1, 500))
    sale.entries.push("\{\"items\": [], \"refunded\": {extra}}")
    held += extra
  }
}

test "every statement on the way to a full return agrees with the model" (seed: u64)
    with scenarios {
  var rng = random.new(seed)
  order = model.random_order(edit rng)
  promotions = model.random_promotions(edit rng)
  paid = if rng.chance(0.7) {
    model.cheapest_price(order, promotions)
  } else {
    Money.units(rng.below(5000))
  }

  scenarios.run(main.main, autostart: false, () => {
    for is_delivered in [false, true] {
      var sale = SaleFile { order, paid, promotions, entries: [] }
      var kept = copy order, held: Money = 0
      if is_delivered { sale.add_random_delivery(edit rng) }
      while kept.any(line => line.quantity > 0) { visit(edit sale, edit kept, edit held, edit rng) }
      visit(edit sale, edit kept, edit held, edit rng)
    }
  })
}

// The model's tax on what's kept. It has to ask the real code which combination is shown.
fn levies_for(sale: SaleFile, kept: [Line]) -> List<Levy> {
  whole = pricing.price(sale.order, sale.promotions)
  cheapest = pricing.price(kept, sale.promotions)
  shown = favor_purchase(cheapest, whole, sale.order, kept, sale.promotions, max_steps)
  tax_model.levies(kept, sale.promotions, shown)
}

fn tax_for(sale: SaleFile, kept: [Line]) -> Money { levies_for(sale, kept).sum(levy => levy.tax) }

fn expect_levies(section: [Text], levies: [Levy]) {
  expect section[0] == if levies.is_empty() { "Tax: none" } else { "Tax: Taxable Tax" }
  expect section[1..]
    == levies.map(levy => "{F64(levy.rate.units) / 1000}% {levy.taxable} {levy.tax}")
}

// What the customer has had back so far, and the part of it that was tax.
data Held { money: Money = 0, tax: Money = 0 }

fn doubts_in(statement: Str) -> List<Text> {
  sections_of(statement)
    .flat_map(section => section)
    .filter(line => line.contains("an earlier visit") or line.contains("but only"))
}

fn expected_doubts(sale: SaleFile, held: Held) -> List<Text> {
  var notes = List<Text>()
  if sale.tax_paid is not none and not sale.entries.all(entry => entry.contains(`"tax"`)) {
    notes.push(`Note: an earlier visit has no "tax", so its tax is counted as 0.00.`)
  }

  if held.money > sale.paid {
    notes.push("Note: the earlier refunds come to {held.money}, but only {sale.paid} was paid.")
  }

  if sale.tax_paid is some(charged) and held.tax > charged {
    notes.push(
      "Note: the earlier refunds' tax comes to {held.tax}, but only {charged} was charged."
    )
  }

  notes
}

fn taxed_visit(edit sale: SaleFile, edit kept: List<Line>, edit held: Held, edit rng: random.Rng) {
  arguments = bring_some_back(edit kept, edit rng)
  run = run_command(arguments, input: sale.text())
  expect run.exit_code == 0 and run.stderr == ""
  sections = sections_of(run.stdout)
  expect_kept(sections[0], kept)
  expect_deals(sections[1], sale, kept)
  expect_levies(sections[2], levies_for(sale, kept))

  tax_paid = sale.tax_paid else panic("the sale is taxed")
  tax = tax_for(sale, kept)
  price = model.cheapest_price(kept, sale.promotions) + tax
  delivery = sale.delivery_on(kept)
  money_due = max(sale.paid - price - delivery, 0)
  due = Held { money: money_due, tax: min(max(tax_paid - tax, 0), money_due) }
  var totals: List<Text> = [
    "Totals: With tax Of which tax",
    "Paid {sale.paid} {tax_paid}",
    "Price of kept items {price} {tax}",
    "Total refund {due.money} {due.tax}",
    "Refunded earlier {held.money} {held.tax}",
    if held.money > due.money {
      "CUSTOMER OWES BACK {held.money - due.money} {held.tax - due.tax}"
    } else {
      "REFUND NOW {due.money - held.money} {due.tax - held.tax}"
    },
  ]

  if sale.delivery is not none { totals.insert(3, "Delivery {delivery} 0.00") }
  expect sections[3] == totals

  whole_tax = tax_for(sale, sale.order)
  whole = model.cheapest_price(sale.order, sale.promotions) + whole_tax + (sale.delivery else 0)
  var notes = List<Text>()
  if whole != sale.paid {
    notes.push("Note: the whole order prices at {whole}, but {sale.paid} was paid.")
  }

  if whole_tax != tax_paid {
    notes.push("Note: the whole order's tax comes to {whole_tax}, but {tax_paid} was charged.")
  }

  expect sections.flat_map(section => section).filter(line => line.contains("whole order")) == notes
  expect run.stdout.contains("Note: the kept items cost more") == (price + delivery > sale.paid)
  expect run.stdout.contains("Note: the earlier refunds come to more") == (held.money > due.money)
  expect doubts_in(run.stdout) == expected_doubts(sale, held)

  has_entry = arguments != "-" or held != due
  expect run.stdout.contains("add this to the sale's") == has_entry
  if has_entry { sale.entries.push(sections[sections.size - 1][1]) }
  held = due

  // Now and then, a clerk hands out too much, or books too much of it as tax.
  if rng.chance(0.3) {
    extra = Held { money: Money(rng.below(3)), tax: Money(rng.below(3)) }
    sale.entries.push("\{\"items\": [], \"refunded\": {extra.money}, \"tax\": {extra.tax}}")
    held = Held { money: due.money + extra.money, tax: due.tax + extra.tax }
  }

  // Or records a visit without its tax.
  if rng.chance(0.1) { sale.entries.push(`{"items": [], "refunded": 0}`) }
}

test "every statement of a taxed sale agrees with the models" (seed: u64) with scenarios {
  var rng = random.new(seed)
  untaxed = model.random_order(edit rng)
  order = tax_model.with_random_rates(untaxed, edit rng)
  promotions = model.random_promotions(edit rng)
  var in_store = SaleFile { order, paid: 0, promotions, entries: [] }
  tax_paid = if rng.chance(0.7) { tax_for(in_store, order) } else { Money.units(rng.below(1000)) }
  in_store.tax_paid = tax_paid
  in_store.paid = tax_paid
    + if rng.chance(0.7) { model.cheapest_price(order, promotions) } else { Money(rng.below(50)) }

  scenarios.run(main.main, autostart: false, () => {
    for is_delivered in [false, true] {
      var sale = copy in_store, kept = copy order, held = Held {}
      if is_delivered { sale.add_random_delivery(edit rng) }
      while kept.any(line => line.quantity > 0) {
        taxed_visit(edit sale, edit kept, edit held, edit rng)
      }

      taxed_visit(edit sale, edit kept, edit held, edit rng)
    }
  })
}

// Now and then, one of these wasn't bought, or is more than was bought.
fn random_items(edit rng: random.Rng, order: [Line]) -> List<Item> {
  List.filled_by(rng.between(0, 2), _ => {
    line = order[rng.below(order.size)]
    if rng.chance(0.1) { return Item { sku: "unsold" } }
    Item { sku: line.sku, quantity: rng.between(1, line.quantity / 2 + 1) }
  })
}

// The skus of which more came back than was bought.
fn overdrawn(order: [Line], items: [Item]) -> List<Text> {
  var held = Map<Text, Int>()
  for line in order { held[line.sku] = line.quantity }
  for item in items { held.get_or_insert(item.sku, 0) -= item.quantity }
  held.keys().filter(sku => held[sku] < 0)
}

test "the customer is only blamed when the file's own returns are possible" (seed: u64)
    with scenarios {
  var rng = random.new(seed)
  order = model.random_order(edit rng).map(line => Line { ..line, quantity: line.quantity + 1 })
  visits = List.filled_by(rng.between(0, 3), _ => random_items(edit rng, order))
  earlier = visits.flat_map(items => items)
  now = random_items(edit rng, order)
  entries = visits.map(items => json.encode(Visit { items, refunded: 0 }))
  sale = SaleFile { order, paid: 0, promotions: [], entries }
  arguments = now.map(item => " {item.sku}={item.quantity}").join("")
  scenarios.run(main.main, autostart: false, () => {
    run = run_command("-{arguments}", input: sale.text())
    is_file_wrong = not overdrawn(order, earlier).is_empty()
    at_fault = overdrawn(order, if is_file_wrong { earlier } else { earlier + now })
    exit_code = if is_file_wrong { 2 } else if at_fault.is_empty() { 0 } else { 1 }
    expect run.exit_code == exit_code
    expect run.stderr.contains(`in the sale file, "returns"`) == (exit_code == 2)
    if exit_code != 0 {
      expect run.stdout == "" and at_fault.any(sku => run.stderr.contains("\"{sku}\""))
    }
  })
}
