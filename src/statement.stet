// What the clerk sees: blocks of text, with a blank line between them.
import json
import unicode
import ./money { Money }
import ./order { Item, Line }
import ./pricing { Applied, Pricing }
import ./sale { Sale, Visit }
import ./settlement { Settlement }
import ./tax { Levy, total_tax }

pub fn statement(sale: Sale, returning: [Item], settlement: Settlement) -> Text {
  // No block whose figures are proved below is left out.
  claim result.starts_with(
    kept_block(settlement.kept)
      + "\n"
      + deals_block(sale, settlement)
      + set_apart(tax_block(settlement))
      + "\n"
      + totals_block(sale, settlement)
  )
  claim result.ends_with(record_block(returning, settlement))

  kept_block(settlement.kept)
    + "\n"
    + deals_block(sale, settlement)
    + set_apart(tax_block(settlement))
    + "\n"
    + totals_block(sale, settlement)
    + set_apart(notes_block(sale, settlement))
    + set_apart(record_block(returning, settlement))
}

fn set_apart(block: Str) -> Text {
  if block.is_empty() { "" } else { "\n{block}" }
}

fn kept_block(kept: [Line]) -> Text {
  var rows = List<List<Text>>()
  for line in kept {
    if line.quantity == 0 { continue }
    rows.push(["  {line.sku}", "{line.quantity} x", "{line.price}", "{line.price * line.quantity}"])
  }

  if rows.is_empty() { return "Kept: nothing\n" }
  "Kept:\n" + named_table(rows, [:left, :right, :right, :right])
}

const max_name_column_bytes = 50_000_000

// Each row begins with a sku or a name, of any length. One that's very long, above thousands of
// others, would pad them all to gigabytes, so such a table's columns aren't lined up.
fn named_table(rows: [List<Text>], alignments: [unicode.Align]) -> Text {
  if rows.all(row => row[0].size * rows.size <= max_name_column_bytes) {
    return unicode.format_table(rows, alignments)
  }

  rows.map(row => unicode.format_table([copy row], alignments)).join("")
}

test "a very long name doesn't pad thousands of other rows" {
  var rows: List<List<Text>> = List.filled(5_000, ["a", "1"])
  rows[0][0] = "x".repeat(20_000)
  expect named_table(rows, []) == "{rows[0][0]}  1\n" + "a  1\n".repeat(4_999)
}

fn deals_block(sale: Sale, settlement: Settlement) -> Text {
  spec expected = deal_rows(sale, settlement)
  claim result == if expected.is_empty() { "Deals: none\n" } else { deals_table(expected) }

  rows = deal_rows(sale, settlement)
  if rows.is_empty() { "Deals: none\n" } else { deals_table(rows) }
}

fn deals_table(rows: [List<Text>]) -> Text {
  heading: List<List<Text>> = [["Deals:", "Outcome", "Times", "Saved at purchase", "Saves now"]]
  named_table(heading + rows, [:left, :left, :right, :right, :right])
}

fn deal_rows(sale: Sale, settlement: Settlement) -> List<List<Text>> {
  // There's a row for each promotion that applied at purchase or applies now, in the file's order.
  spec shown = shown_among(sale.promotions.size, settlement)
  claim result.size == shown.size
    and every row, at in shown { describes(result[row], at, sale, settlement) }

  var rows = List<List<Text>>()
  for at, promotion in sale.promotions {
    invariant rows.size == shown_among(at, settlement).size

    // Each row so far describes its own promotion.
    invariant every row, earlier in shown_among(at, settlement) {
      describes(rows[row], earlier, sale, settlement)
    }

    now = use_of(at, settlement.pricing)
    name = "  {promotion.title()}"
    if settlement.at_purchase is some(whole) {
      before = use_of(at, whole)
      if before.times == 0 and now.times == 0 { continue }
      rows.push([
        name,
        outcome(before.times, now.times),
        "{before.times} -> {now.times}",
        "{before.saving}",
        "{now.saving}",
      ])
    } else if now.times != 0 {
      rows.push([name, "?", "? -> {now.times}", "?", "{now.saving}"])
    }
  }

  rows
}

// Which of the first promotions are known to have applied at purchase, or apply now.
spec fn shown_among(count: Int, settlement: Settlement) -> [Int] {
  range_list(0, count).filter(
    at => (settlement.at_purchase is some(whole)
        and whole.applied.any(applied => applied.promotion == at))
      or settlement.pricing.applied.any(applied => applied.promotion == at)
  )
}

spec fn describes(cells: [Text], at: Int, sale: Sale, settlement: Settlement) -> Bool {
  if not 0 <= at < sale.promotions.size { return false }
  now = use_of(at, settlement.pricing)
  cells.size == 5
    and cells[0] == "  {sale.promotions[at].title()}"
    and cells[4] == "{now.saving}"
    and if settlement.at_purchase is some(whole) {
      before = use_of(at, whole)
      cells[1] == outcome(before.times, now.times)
        and cells[2] == "{before.times} -> {now.times}"
        and cells[3] == "{before.saving}"
    } else {
      cells[1] == "?" and cells[2] == "? -> {now.times}" and cells[3] == "?"
    }
}

fn use_of(promotion: Size, pricing: Pricing) -> Applied {
  claim if pricing.applied.any(applied => applied.promotion == promotion) {
    result.promotion == promotion and pricing.applied.has(result)
  } else {
    result.times == 0 and result.saving == 0
  }

  pricing.applied.first_where(applied => applied.promotion == promotion)
    else Applied { promotion, times: 0, saving: 0 }
}

fn outcome(times_before: Int, times_now: Int) -> Str {
  claim (result == "lost") == (times_now == 0)
  claim (result == "new") == (times_before == 0 and times_now != 0)
  claim if times_before > 0 and times_now > 0 {
    result == if times_now >= times_before { "survived" } else { "partly survived" }
  }

  if times_now == 0 { return "lost" }
  if times_before == 0 { return "new" }
  if times_now < times_before { "partly survived" } else { "survived" }
}

test outcome {
  1, 1 => "survived"
  1, 2 => "survived"
  2, 1 => "partly survived"
  2, 0 => "lost"
  0, 1 => "new"
}

fn tax_block(settlement: Settlement) -> Text {
  tax = settlement.tax else return ""
  if tax.levies.is_empty() { return "Tax: none\n" }
  heading: List<List<Text>> = [["Tax:", "Taxable", "Tax"]]
  unicode.format_table(heading + tax.levies.map(levy_row), [:left, :right, :right])
}

fn levy_row(levy: Levy) -> List<Text> {
  ["  {levy.rate.text().without_trailing_zeros()}%", "{levy.taxable}", "{levy.tax}"]
}

fn totals_block(sale: Sale, settlement: Settlement) -> Text {
  spec due = settlement.total_refund
  spec earlier = settlement.refunded_earlier

  // The customer is told that they owe money just when they've had too much back, and by how much.
  claim if settlement.tax is none {
    result
      == unicode.format_table(
        [["Paid", "{sale.paid}"], ["Price of kept items", "{settlement.pricing.total}"]]
          + (if settlement.delivery is some(charged) { [["Delivery", "{charged}"]] } else { [] })
          + [
            ["Total refund", "{due}"],
            ["Refunded earlier", "{earlier}"],
            if earlier > due {
              ["CUSTOMER OWES BACK", "{earlier - due}"]
            } else {
              ["REFUND NOW", "{due - earlier}"]
            },
          ],
        [:left, :right],
      )
  }

  // The last row goes by the whole refund, and its tax is negative if that moves the other way.
  claim if settlement.tax is some(tax) {
    result
      == unicode.format_table(
        [
          ["Totals:", "With tax", "Of which tax"],
          ["Paid", "{sale.paid}", "{tax.paid}"],
          ["Price of kept items", "{settlement.kept_price()}", "{total_tax(tax.levies)}"],
        ]
          + (if settlement.delivery is some(charged) {
            [["Delivery", "{charged}", "0.00"]]
          } else {
            []
          })
          + [
            ["Total refund", "{due}", "{tax.total_refund}"],
            ["Refunded earlier", "{earlier}", "{tax.refunded_earlier}"],
            if earlier > due {
              ["CUSTOMER OWES BACK", "{earlier - due}", "{tax.refunded_earlier - tax.total_refund}"]
            } else {
              ["REFUND NOW", "{due - earlier}", "{tax.total_refund - tax.refunded_earlier}"]
            },
          ],
        [:left, :right, :right],
      )
  }

  rows = total_rows(sale, settlement)
  if settlement.tax is none {
    return unicode.format_table(rows.map(row => [row[0], row[1]]), [:left, :right])
  }

  heading: List<List<Text>> = [["Totals:", "With tax", "Of which tax"]]
  unicode.format_table(heading + rows, [:left, :right, :right])
}

// Each row has a label, an amount and the part of it that's tax, which an untaxed sale doesn't
// show.
fn total_rows(sale: Sale, settlement: Settlement) -> List<List<Text>> {
  tax = settlement.tax
  var rows: List<List<Text>> = [
    total_row("Paid", sale.paid, tax?.paid),
    total_row(
      "Price of kept items",
      settlement.kept_price(),
      tax.map(part => total_tax(part.levies)),
    ),
  ]

  if settlement.delivery is some(delivery) { rows.push(["Delivery", "{delivery}", "0.00"]) }
  rows.push(total_row("Total refund", settlement.total_refund, tax?.total_refund))
  rows.push(total_row("Refunded earlier", settlement.refunded_earlier, tax?.refunded_earlier))
  rows.push(
    if settlement.refund_now < 0 {
      total_row("CUSTOMER OWES BACK", -settlement.refund_now, tax.map(part => -part.refund_now))
    } else {
      total_row("REFUND NOW", settlement.refund_now, tax?.refund_now)
    }
  )

  rows
}

fn total_row(label: Str, amount: Money, tax: Money?) -> List<Text> {
  [label, "{amount}", "{tax else 0}"]
}

fn notes_block(sale: Sale, settlement: Settlement) -> Text {
  notes = notes_on_payment(sale, settlement)
    + notes_on_refund(sale, settlement)
    + notes_on_visits(sale, settlement)
  notes.map(note => "Note: {note}.\n").join("")
}

// Points out a payment that isn't what the whole order comes to, or that couldn't be checked.
fn notes_on_payment(sale: Sale, settlement: Settlement) -> List<Text> {
  whole = settlement.at_purchase else return [
    "the whole order is too complex to price, so the deals at purchase aren't known",
    "the payment wasn't checked, so compare it with the receipt",
  ]

  var notes = List<Text>()
  in_all = whole.total + (settlement.tax?.at_purchase else 0) + (sale.delivery else 0)
  if sale.paid != in_all {
    notes.push("the whole order prices at {in_all}, but {sale.paid} was paid")
  }

  if settlement.tax is some(tax) and tax.at_purchase is some(due) and due != tax.paid {
    notes.push("the whole order's tax comes to {due}, but {tax.paid} was charged")
  }

  notes
}

// Explains the figures that a customer is likely to question.
fn notes_on_refund(sale: Sale, settlement: Settlement) -> List<Text> {
  var notes = List<Text>()
  if settlement.kept_price() + (settlement.delivery else 0) > sale.paid {
    notes.push("the kept items cost more than was paid, so the total refund stops at 0.00")
  }

  if settlement.refund_now < 0 {
    notes.push("the earlier refunds come to more than the total refund that's now due")
  }

  notes
}

// Points out earlier visits that were probably recorded wrongly. Their amounts still count.
fn notes_on_visits(sale: Sale, settlement: Settlement) -> List<Text> {
  var notes = List<Text>()
  if sale.tax_paid is not none and sale.returns.any(visit => visit.tax is none) {
    notes.push(`an earlier visit has no "tax", so its tax is counted as 0.00`)
  }

  refunded = settlement.refunded_earlier
  if refunded > sale.paid {
    notes.push("the earlier refunds come to {refunded}, but only {sale.paid} was paid")
  }

  if settlement.tax is some(tax) and tax.refunded_earlier > tax.paid {
    notes.push(
      "the earlier refunds' tax comes to {tax.refunded_earlier}, but only {tax.paid} was charged"
    )
  }

  notes
}

// The entry that the next visit needs in the sale file, unless there's nothing to record.
fn record_block(returning: [Item], settlement: Settlement) -> Text {
  claim if returning.is_empty()
      and settlement.total_refund == settlement.refunded_earlier
      and settlement.tax?.total_refund == settlement.tax?.refunded_earlier {
    result == ""
  } else {
    result.ends_with("\n  {entry(returning, settlement)}\n")
  }

  is_tax_due = settlement.tax is some(tax) and tax.refund_now != 0
  if returning.is_empty() and settlement.refund_now == 0 and not is_tax_due { return "" }
  "Once it's settled, add this to the sale's \"returns\":\n  {entry(returning, settlement)}\n"
}

fn entry(returning: [Item], settlement: Settlement) -> Text {
  // It reads back as this visit's items, and the money and tax that bring the refunds to their
  // totals.
  claim json.try_decode<Visit>(result) is some(visit)
    and visit.items == returning
    and visit.refunded == settlement.total_refund - settlement.refunded_earlier
    and if settlement.tax is some(tax) {
      visit.tax == tax.total_refund - tax.refunded_earlier
    } else {
      visit.tax is none
    }

  tax = settlement.tax?.refund_now
  json.encode(Visit { items: copy returning, refunded: settlement.refund_now, tax })
}
