// What the clerk sees.
import json
import unicode
import ./order { Item, Line }
import ./pricing { Applied, Pricing }
import ./sale { Sale, Visit }
import ./settlement { Settlement }

pub fn statement(sale: Sale, returning: [Item], settlement: Settlement) -> Text {
  sections = [
    kept_section(settlement.kept),
    deals_section(sale, settlement),
    totals_section(sale, settlement),
    remarks_section(sale, settlement),
    record_section(returning, settlement),
  ]

  sections.filter(section => not section.is_empty()).join("\n")
}

fn kept_section(kept: [Line]) -> Text {
  var rows = List<List<Text>>()
  for line in kept {
    if line.quantity == 0 { continue }
    rows.push(["  {line.sku}", "{line.quantity} x", "{line.price}", "{line.price * line.quantity}"])
  }

  if rows.is_empty() { return "Kept: nothing\n" }
  "Kept:\n" + unicode.format_table(rows, [:left, :right, :right, :right])
}

// A row for each promotion that applied at purchase, or applies now.
fn deals_section(sale: Sale, settlement: Settlement) -> Text {
  var rows: List<List<Text>> = [["Deals:", "Outcome", "Times", "Saved at purchase", "Saves now"]]
  for at, promotion in sale.promotions {
    before = use_of(at, settlement.at_purchase)
    now = use_of(at, settlement.pricing)
    if before.times == 0 and now.times == 0 { continue }
    rows.push([
      "  {promotion.title()}",
      outcome(before.times, now.times),
      "{before.times} -> {now.times}",
      "{before.saving}",
      "{now.saving}",
    ])
  }

  if rows.size == 1 { return "Deals: none\n" }
  unicode.format_table(rows, [:left, :left, :right, :right, :right])
}

fn use_of(promotion: Size, pricing: Pricing) -> Applied {
  pricing.applied.first_where(applied => applied.promotion == promotion)
    else Applied { promotion, times: 0, saving: 0 }
}

fn outcome(times_before: Int, times_now: Int) -> Str {
  if times_now == 0 { return "lost" }
  if times_before == 0 { return "new" }
  if times_now < times_before { "partly survived" } else { "survived" }
}

test outcome {
  1, 1 => "survived"
  1, 2 => "survived"
  2, 1 => "partly survived"
  2, 0 => "lost"
  0, 1 => "new"
}

fn totals_section(sale: Sale, settlement: Settlement) -> Text {
  label = if settlement.refund_now < 0 { "CUSTOMER OWES BACK" } else { "REFUND NOW" }
  rows: List<List<Text>> = [
    ["Paid", "{sale.paid}"],
    ["Price of kept items", "{settlement.pricing.total}"],
    ["Total refund", "{settlement.total_refund}"],
    ["Refunded earlier", "{settlement.refunded_earlier}"],
    [label, "{settlement.refund_now.abs()}"],
  ]

  unicode.format_table(rows, [:left, :right])
}

// Explains the figures that a customer is likely to question.
fn remarks_section(sale: Sale, settlement: Settlement) -> Text {
  var remarks = ""
  if sale.paid != settlement.at_purchase.total {
    remarks.add(
      "Note: the whole order prices at {settlement.at_purchase.total}, but {sale.paid} was paid.\n"
    )
  }

  if settlement.pricing.total > sale.paid {
    remarks.add(
      "Note: the kept items cost more than was paid, so the total refund stops at 0.00.\n"
    )
  }

  if settlement.refund_now < 0 {
    remarks.add("Note: the earlier refunds come to more than the total refund that's now due.\n")
  }

  remarks
}

// The entry that the next visit needs in the sale file, unless there's nothing to record.
fn record_section(returning: [Item], settlement: Settlement) -> Text {
  if returning.is_empty() and settlement.refund_now == 0 { return "" }
  visit = Visit { items: copy returning, refunded: settlement.refund_now }
  "Once it's settled, add this to the sale's \"returns\":\n  {json.encode(visit)}\n"
}
