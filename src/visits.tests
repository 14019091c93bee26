// Random sales, taken through the real command a visit at a time, as a clerk would. Each statement
// is read back from its text, and compared with the brute-force model.
import json
import random
import server/scenarios { run_command }
import ./budget { max_steps }
import ./main
import ./model
import ./money { Money }
import ./order { Item, Line }
import ./pricing
import ./promotions { Promotion }
import ./sale { Visit }
import ./tax { Levy }
import ./tax_model
import ./ties { favor_purchase }

// The file is spelled out here as README.md gives it, so that a change to the format is noticed.
data SaleFile {
  order: List<Line>,
  paid: Money,
  tax_paid: Money? = none,
  delivery: Money? = none,
  promotions: List<Promotion>,
  entries: List<Text>,
}

fn SaleFile.text(self) -> Text {
  lines = @order.map(line => {
    rate = line.tax_rate.map(rate => ", \"tax_rate\": {rate}") else ""
    "\{\"sku\": \"{line.sku}\", \"price\": {line.price}, \"quantity\": {line.quantity}{rate}}"
  })

  tax_paid = @tax_paid.map(tax => " \"tax_paid\": {tax},") else ""
  delivery = @delivery.map(charge => " \"delivery\": {charge},") else ""
  offers =
    List.filled_by(@promotions.size, at => "\{\"name\": \"#{at}\", {terms_of(@promotions[at])}}")
  """
    \{"order": [{lines.join(",")}], "paid": {@paid},{tax_paid}{delivery}
     "promotions": [{offers.join(",")}], "returns": [{@entries.join(",")}]}
    """
}

// The delivery is usually added to the payment. Otherwise it takes up some or all of the payment,
// which leaves the items underpaid.
fn SaleFile.add_random_delivery(edit self, edit rng: random.Rng) {
  charge = if rng.chance(0.1) { Money(0) } else { Money.units(rng.below(1500)) }
  if rng.chance(0.7) { @paid += charge }
  @delivery = min(charge, @paid - (@tax_paid else 0))
}

fn SaleFile.delivery_on(self, kept: [Line]) -> Money {
  if kept.sum(line => line.quantity) == 0 { 0 } else { @delivery else 0 }
}

fn terms_of(promotion: Promotion) -> Text {
  match promotion {
    :multi_buy(offer) => "\"type\": \"multi_buy\", {skus_member(offer.skus)}, \"buy\": {offer.buy}, \"pay_for\": {offer.pay_for}"
    :bundle(offer) => {
      parts = offer.parts.map(part => "\{{skus_member(part.skus)}, \"quantity\": {part.quantity}}")
      "\"type\": \"bundle\", \"price\": {offer.price}, \"parts\": [{parts.join(",")}]"
    }
    :amount_off(offer) =>
      "\"type\": \"amount_off\", \"above\": {offer.above}, \"amount\": {offer.amount}"
    :percent_off(offer) =>
      "\"type\": \"percent_off\", \"above\": {offer.above}, \"percent\": {offer.percent}"
  }
}

fn skus_member(skus: [Text]) -> Text { "\"skus\": [{skus.map(sku => "\"{sku}\"").join(",")}]" }

// The statement's blocks, as lines with one space between their words.
fn blocks_of(statement: Str) -> List<List<Text>> {
  statement.split_text("\n\n")
    .map(block => block.lines().map(line => line.words().list().join(" ")))
}

fn shelf_price(lines: [Line]) -> Money { lines.sum(line => line.price * line.quantity) }

fn expect_kept(block: [Text], kept: [Line]) {
  rows = kept
    .filter(line => line.quantity > 0)
    .map(line => "{line.sku} {line.quantity} x {line.price} {line.price * line.quantity}")
  expect block[0] == if rows.is_empty() { "Kept: nothing" } else { "Kept:" }
  expect block[1..] == rows
}

// When combinations tie, the model can't say which is shown. So this checks that each column adds
// up to the model's saving, and that each row is one that its own promotion could give.
fn expect_deals(block: [Text], sale: SaleFile, kept: [Line]) {
  var saved_before: Money = 0, saved_now: Money = 0, last_shown = -1
  for row in block[1..] {
    words = row.words().list()
    at = number(words[0].trim_prefix("#"))
    expect at > last_shown
    last_shown = at

    [times_before, "->", times_now, before, now] =
      words.last_items(5) else panic("a row has five figures")
    expect words[1..words.size - 5].join(" ")
      == expected_outcome(number(times_before), number(times_now))
    expect_possible(sale.promotions[at], sale.order, number(times_before), money(before))
    expect_possible(sale.promotions[at], kept, number(times_now), money(now))
    saved_before += money(before)
    saved_now += money(now)
  }

  expect block[0]
    == if block.size == 1 {
      "Deals: none"
    } else {
      "Deals: Outcome Times Saved at purchase Saves now"
    }

  expect saved_before == shelf_price(sale.order) - model.cheapest_price(sale.order, sale.promotions)
  expect saved_now == shelf_price(kept) - model.cheapest_price(kept, sale.promotions)
}

table expected_outcome(times_before: Int, times_now: Int) -> Str {
  0 | 0 => "shouldn't be shown"
  0 | _ => "new"
  _ | 0 => "lost"
  _ | _ => if times_now >= times_before { "survived" } else { "partly survived" }
}

// No promotion saves more beside others than it would alone.
fn expect_possible(promotion: Promotion, basket: [Line], times: Int, saving: Money) {
  expect (times > 0) == (saving > 0)
  expect saving <= shelf_price(basket) - model.cheapest_price(basket, [copy promotion])
}

fn number(text: Str) -> Int { text.to_int() else panic("{text} should be a number") }
fn money(text: Str) -> Money { Money.units(number(text.replace(".", ""))) }

// Takes some units out of what's kept, and gives the command line that returns them.
fn bring_some_back(edit kept: List<Line>, edit rng: random.Rng) -> Text {
  var arguments = "-"
  for edit line in kept {
    count = if rng.chance(0.5) { rng.between(0, line.quantity) } else { 0 }
    line.quantity -= count
    if count > 0 { arguments.add(" {line.sku}={count}") }
  }

  arguments
}

// The model's tax on what's kept. It has to ask the real code which combination is shown.
fn levies_for(sale: SaleFile, kept: [Line]) -> List<Levy> {
  whole = pricing.price(sale.order, sale.promotions)
  cheapest = pricing.price(kept, sale.promotions)
  shown = favor_purchase(cheapest, whole, sale.order, kept, sale.promotions, max_steps)
  tax_model.levies(kept, sale.promotions, shown)
}

fn tax_for(sale: SaleFile, kept: [Line]) -> Money { levies_for(sale, kept).sum(levy => levy.tax) }

fn expect_levies(block: [Text], levies: [Levy]) {
  expect block[0] == if levies.is_empty() { "Tax: none" } else { "Tax: Taxable Tax" }
  expect block[1..]
    == levies.map(levy => "{F64(levy.rate.units) / 1000}% {levy.taxable} {levy.tax}")
}

// An amount, and the part of it that's tax.
data WithTax { money: Money = 0, tax: Money = 0 }

// The models' price for some of the sale's items, without delivery.
fn SaleFile.price_of(self, lines: [Line]) -> WithTax {
  tax = if @tax_paid is none { Money(0) } else { tax_for(self, lines) }
  WithTax { money: model.cheapest_price(lines, @promotions) + tax, tax }
}

// `held` is what the customer has had back so far, and `due` is what they should have.
data Figures { price: WithTax, delivery: Money, due: WithTax, held: WithTax }

fn Figures.new(sale: SaleFile, kept: [Line], held: WithTax) -> Figures {
  price = sale.price_of(kept)
  delivery = sale.delivery_on(kept)
  money = max(sale.paid - price.money - delivery, 0)
  tax = min(max((sale.tax_paid else 0) - price.tax, 0), money)
  Figures { price, delivery, due: WithTax { money, tax }, held }
}

fn SaleFile.row(self, label: Str, money: Money, tax: Money) -> Text {
  if @tax_paid is none { "{label} {money}" } else { "{label} {money} {tax}" }
}

fn expected_totals(sale: SaleFile, figures: Figures) -> List<Text> {
  Figures { price, delivery, due, held } = figures
  var rows: List<Text> = [
    sale.row("Paid", sale.paid, sale.tax_paid else 0),
    sale.row("Price of kept items", price.money, price.tax),
    sale.row("Total refund", due.money, due.tax),
    sale.row("Refunded earlier", held.money, held.tax),
    if held.money > due.money {
      sale.row("CUSTOMER OWES BACK", held.money - due.money, held.tax - due.tax)
    } else {
      sale.row("REFUND NOW", due.money - held.money, due.tax - held.tax)
    },
  ]

  if sale.delivery is not none { rows.insert(2, sale.row("Delivery", delivery, 0)) }
  if sale.tax_paid is not none { rows.insert(0, "Totals: With tax Of which tax") }
  rows
}

fn expected_notes(sale: SaleFile, figures: Figures) -> List<Text> {
  Figures { price, delivery, due, held } = figures
  whole = sale.price_of(sale.order)
  in_all = whole.money + (sale.delivery else 0)
  tax_paid = sale.tax_paid else 0
  notes: List<(Bool, Text)> = [
    (in_all != sale.paid, "the whole order prices at {in_all}, but {sale.paid} was paid."),
    (
      whole.tax != tax_paid,
      "the whole order's tax comes to {whole.tax}, but {tax_paid} was charged.",
    ),
    (
      price.money + delivery > sale.paid,
      "the kept items cost more than was paid, so the total refund stops at 0.00.",
    ),
    (
      held.money > due.money,
      "the earlier refunds come to more than the total refund that's now due.",
    ),
    (
      sale.tax_paid is not none and not sale.entries.all(entry => entry.contains(`"tax"`)),
      `an earlier visit has no "tax", so its tax is counted as 0.00.`,
    ),
    (
      held.money > sale.paid,
      "the earlier refunds come to {held.money}, but only {sale.paid} was paid.",
    ),
    (
      held.tax > tax_paid,
      "the earlier refunds' tax comes to {held.tax}, but only {tax_paid} was charged.",
    ),
  ]

  notes.filter_map(((applies, note)) => if applies { "Note: {note}" } else { none })
}

// Returns some of the kept units, and pastes the printed entry into the file. `held` is what the
// customer has had back so far.
fn visit(edit sale: SaleFile, edit kept: List<Line>, edit held: WithTax, edit rng: random.Rng) {
  arguments = bring_some_back(edit kept, edit rng)
  run = run_command(arguments, input: sale.text())
  expect run.exit_code == 0 and run.stderr == ""
  blocks = blocks_of(run.stdout)
  expect_kept(blocks[0], kept)
  expect_deals(blocks[1], sale, kept)
  is_taxed = sale.tax_paid is not none
  if is_taxed { expect_levies(blocks[2], levies_for(sale, kept)) }

  figures = Figures(sale, kept, held)
  expect blocks[if is_taxed { 3 } else { 2 }] == expected_totals(sale, figures)
  notes = blocks.flat_map(block => block).filter(line => line.contains("Note:"))
  expect notes == expected_notes(sale, figures)

  has_entry = arguments != "-" or held != figures.due
  expect run.stdout.contains("add this to the sale's") == has_entry
  if has_entry { sale.entries.push(blocks[blocks.size - 1][1]) }
  held = figures.due
  make_mistakes(edit sale, edit held, edit rng)
}

// Now and then, a clerk hands out too much. In a taxed sale, they may also book too much of it as
// tax, or record a visit without its tax.
fn make_mistakes(edit sale: SaleFile, edit held: WithTax, edit rng: random.Rng) {
  if sale.tax_paid is none {
    if rng.chance(0.2) {
      extra = Money.units(rng.between(1, 500))
      sale.entries.push("\{\"items\": [], \"refunded\": {extra}}")
      held.money += extra
    }

    return
  }

  if rng.chance(0.3) {
    extra = WithTax { money: Money(rng.below(3)), tax: Money(rng.below(3)) }
    sale.entries.push("\{\"items\": [], \"refunded\": {extra.money}, \"tax\": {extra.tax}}")
    held = WithTax { money: held.money + extra.money, tax: held.tax + extra.tax }
  }

  if rng.chance(0.1) { sale.entries.push(`{"items": [], "refunded": 0}`) }
}

// Checks every visit until all is back, and one more, without a delivery and then with one.
fn return_everything(in_store: SaleFile, edit rng: random.Rng) {
  scenarios.run(main.main, autostart: false, () => {
    for is_delivered in [false, true] {
      var sale = copy in_store, kept = copy in_store.order, held = WithTax {}
      if is_delivered { sale.add_random_delivery(edit rng) }
      while kept.any(line => line.quantity > 0) { visit(edit sale, edit kept, edit held, edit rng) }
      visit(edit sale, edit kept, edit held, edit rng)
    }
  })
}

test "every statement on the way to a full return agrees with the model" (seed: u64)
    with scenarios {
  var rng = random.new(seed)
  order = model.random_order(edit rng)
  promotions = model.random_promotions(edit rng)
  paid = if rng.chance(0.7) {
    model.cheapest_price(order, promotions)
  } else {
    Money.units(rng.below(5000))
  }

  return_everything(SaleFile { order, paid, promotions, entries: [] }, edit rng)
}

test "every statement of a taxed sale agrees with the models" (seed: u64) with scenarios {
  var rng = random.new(seed)
  untaxed = model.random_order(edit rng)
  order = tax_model.with_random_rates(untaxed, edit rng)
  promotions = model.random_promotions(edit rng)
  var in_store = SaleFile { order, paid: 0, promotions, entries: [] }
  tax_paid = if rng.chance(0.7) { tax_for(in_store, order) } else { Money.units(rng.below(1000)) }
  in_store.tax_paid = tax_paid
  in_store.paid = tax_paid
    + if rng.chance(0.7) { model.cheapest_price(order, promotions) } else { Money(rng.below(50)) }

  return_everything(in_store, edit rng)
}

// Now and then, one of these wasn't bought, or is more than was bought.
fn random_items(edit rng: random.Rng, order: [Line]) -> List<Item> {
  List.filled_by(rng.between(0, 2), _ => {
    line = order[rng.below(order.size)]
    if rng.chance(0.1) { return Item { sku: "unsold" } }
    Item { sku: line.sku, quantity: rng.between(1, line.quantity / 2 + 1) }
  })
}

// The skus of which more came back than was bought.
fn overdrawn(order: [Line], items: [Item]) -> List<Text> {
  var held = Map<Text, Int>()
  for line in order { held[line.sku] = line.quantity }
  for item in items { held.get_or_insert(item.sku, 0) -= item.quantity }
  held.keys().filter(sku => held[sku] < 0)
}

test "the customer is only blamed when the file's own returns are possible" (seed: u64)
    with scenarios {
  var rng = random.new(seed)
  order = model.random_order(edit rng).map(line => Line { ..line, quantity: line.quantity + 1 })
  visits = List.filled_by(rng.between(0, 3), _ => random_items(edit rng, order))
  earlier = visits.flat_map(items => items)
  now = random_items(edit rng, order)
  entries = visits.map(items => json.encode(Visit { items, refunded: 0 }))
  sale = SaleFile { order, paid: 0, promotions: [], entries }
  arguments = now.map(item => " {item.sku}={item.quantity}").join("")
  scenarios.run(main.main, autostart: false, () => {
    run = run_command("-{arguments}", input: sale.text())
    is_file_wrong = not overdrawn(order, earlier).is_empty()
    at_fault = overdrawn(order, if is_file_wrong { earlier } else { earlier + now })
    exit_code = if is_file_wrong { 2 } else if at_fault.is_empty() { 0 } else { 1 }
    expect run.exit_code == exit_code
    expect run.stderr.contains(`in the sale file, "returns"`) == (exit_code == 2)
    if exit_code != 0 {
      expect run.stdout == "" and at_fault.any(sku => run.stderr.contains("\"{sku}\""))
    }
  })
}
