// What the clerk sees.
import json
import unicode
import ./order { Item, Line }
import ./sale { Sale, Visit }
import ./settlement { Settlement }

pub fn statement(sale: Sale, returning: [Item], settlement: Settlement) -> Text {
  sections = [
    kept_section(settlement.kept),
    totals_section(sale, settlement),
    record_section(returning, settlement),
  ]

  sections.filter(section => not section.is_empty()).join("\n")
}

fn kept_section(kept: [Line]) -> Text {
  var rows = List<List<Text>>()
  for line in kept {
    if line.quantity == 0 { continue }
    rows.push(["  {line.sku}", "{line.quantity} x", "{line.price}", "{line.price * line.quantity}"])
  }

  if rows.is_empty() { return "Kept: nothing\n" }
  "Kept:\n" + unicode.format_table(rows, [:left, :right, :right, :right])
}

fn totals_section(sale: Sale, settlement: Settlement) -> Text {
  label = if settlement.refund_now < 0 { "CUSTOMER OWES BACK" } else { "REFUND NOW" }
  rows: List<List<Text>> = [
    ["Paid", "{sale.paid}"],
    ["Price of kept items", "{settlement.pricing.total}"],
    ["Total refund", "{settlement.total_refund}"],
    ["Refunded earlier", "{settlement.refunded_earlier}"],
    [label, "{settlement.refund_now.abs()}"],
  ]

  unicode.format_table(rows, [:left, :right])
}

// The entry that the next visit needs in the sale file, unless there's nothing to record.
fn record_section(returning: [Item], settlement: Settlement) -> Text {
  if returning.is_empty() and settlement.refund_now == 0 { return "" }
  visit = Visit { items: copy returning, refunded: settlement.refund_now }
  "Once it's settled, add this to the sale's \"returns\":\n  {json.encode(visit)}\n"
}
