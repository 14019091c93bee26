// These tests run the real main on a simulated machine.
import json
import tasks
import server/scenarios { CommandResult, run_command, start_command }
import ./commands { with_sale }

const shirts: Str = embed "../examples/shirts.json"
const second_visit: Str = embed "../examples/second-visit.json"
const taxed_sale: Str = embed "../examples/taxed.json"
const readme: Str = embed "../README.md"
const plain_sale = `{"order": [{"sku": "shirt", "price": 20, "quantity": 3}], "paid": 60}`

fn failure(exit_code: u8, message: Str) -> CommandResult {
  CommandResult { exit_code, stderr: "refund: {message}\n" }
}

// Expects a sale file with these members to be rejected with this message.
fn expect_rejected(members: Str, message: Str) {
  expect run_command("-", input: "\{{members}}") == failure(2, "in the sale file, {message}")
}

test "a return prints a statement" with scenarios {
  with_sale(plain_sale, () => {
    expect run_command("sale.json shirt=2") == CommandResult {
      stdout: """
        Kept:
          shirt  1 x  20.00  20.00

        Deals: none

        Paid                 60.00
        Price of kept items  20.00
        Total refund         40.00
        Refunded earlier      0.00
        REFUND NOW           40.00

        Once it's settled, add this to the sale's "returns":
          \{"items":[\{"sku":"shirt","quantity":2}],"refunded":40.00}

        """,
    }
  })
}

test "the third shirt was free, so bringing it back refunds nothing" with scenarios {
  with_sale(shirts, () => {
    expect run_command("sale.json shirt") == CommandResult {
      stdout: """
        Kept:
          shirt  2 x  20.00  40.00

        Deals:            Outcome   Times  Saved at purchase  Saves now
          3 shirts for 2  lost     1 -> 0              20.00       0.00

        Paid                 40.00
        Price of kept items  40.00
        Total refund          0.00
        Refunded earlier      0.00
        REFUND NOW            0.00

        Once it's settled, add this to the sale's "returns":
          \{"items":[\{"sku":"shirt","quantity":1}],"refunded":0.00}

        """,
    }
  })
}

// The lines of text as README.md sets them out in an example.
fn indented(text: Str) -> Text {
  text.lines().map(line => if line.is_empty() { "\n" } else { "    {line}\n" }).join("")
}

test "the example in README.md runs as shown" with scenarios {
  with_sale(shirts, () => {
    output = run_command("sale.json shirt=2").stdout
    expect output.contains("REFUND NOW") and readme.contains(indented(output))
    expect readme.contains(indented(shirts))

    entry = output.lines().last() else panic("there's a statement")
    updated = shirts.replace("  ]\n", "  ],\n  \"returns\": [\n  {entry}\n  ]\n")
    expect readme.contains(indented(updated))
    expect run_command("- shirt", input: updated).stdout.contains("REFUND NOW           20.00\n")
  })
}

test "a return that breaks a deal shows the money owed back" with scenarios {
  with_sale(second_visit, () => {
    expect run_command("sale.json socks") == CommandResult {
      stdout: """
        Kept:
          shirt  3 x  20.00  60.00
          tie    1 x  22.00  22.00
          belt   1 x  18.00  18.00

        Deals:              Outcome    Times  Saved at purchase  Saves now
          3 shirts for 2    survived  1 -> 1              20.00      20.00
          Tie and belt set  survived  1 -> 1              10.00      10.00
          15 off over 100   lost      1 -> 0              15.00       0.00

        Paid                 85.00
        Price of kept items  70.00
        Total refund         15.00
        Refunded earlier     25.00
        CUSTOMER OWES BACK   10.00

        Note: the earlier refunds come to more than the total refund that's now due.

        Once it's settled, add this to the sale's "returns":
          \{"items":[\{"sku":"socks","quantity":1}],"refunded":-10.00}

        """,
    }
  })
}

test "returning the rest gives back every cent" with scenarios {
  with_sale(second_visit, () => {
    output = run_command("sale.json shirt=3 tie belt socks").stdout
    expect output.starts_with("Kept: nothing\n")
    expect output.contains("Total refund         85.00\n")
    expect output.contains("REFUND NOW           60.00\n")
  })
}

test "a percentage discount survives with a smaller saving" with scenarios {
  with_sale(second_visit.replace("200", "50"), () => {
    output = run_command("sale.json socks").stdout
    expect output.contains("  20% off over 50   survived  1 -> 1              20.00      14.00\n")
  })
}

// With the socks kept, 20% of 75.00 is exactly the other discount's 15.00.
test "of two threshold discounts that tie, the one from the purchase is shown" with scenarios {
  with_sale(second_visit.replace("200", "50"), () => {
    output = run_command("sale.json").stdout
    expect not output.contains("15 off over 100")
    expect output.contains("  20% off over 50   survived  1 -> 1              20.00      15.00\n")
  })
}

test "a payment that isn't the order's price is pointed out" with scenarios {
  with_sale(plain_sale.replace("60", "55"), () => {
    expect run_command("sale.json").stdout.ends_with("""
      REFUND NOW            0.00

      Note: the whole order prices at 60.00, but 55.00 was paid.
      Note: the kept items cost more than was paid, so the total refund stops at 0.00.

      """)
  })
}

test "a return of what the customer doesn't hold exits with 1" with scenarios {
  with_sale(plain_sale, () => {
    expect run_command("sale.json hat") == failure(1, `"hat" isn't in the order`)
    expect run_command("sale.json shirt=3 shirt")
      == failure(1, `too many of "shirt": 3 bought, but 4 returned, counting earlier visits`)
  })
}

const hat_back = `{"items": [{"sku": "hat", "quantity": 1}], "refunded": 10.00}`

fn shirts_and_hat(returns: [Str]) -> Text {
  """
    \{"order": [\{"sku": "shirt", "price": 20, "quantity": 2}, \{"sku": "hat", "price": 10}],
     "paid": 50, "returns": [{returns.join(",")}]}
    """
}

test "a visit that was pasted in twice is the file's mistake, and not the customer's"
    with scenarios {
  with_sale(shirts_and_hat([hat_back, hat_back]), () => {
    expect run_command(each("sale.json shirt", "sale.json", "sale.json hat=0"))
      == failure(2, `in the sale file, "returns": too many of "hat": 1 bought, but 2 returned`)
  })
}

test "an item that came back on an earlier visit is this visit's mistake" with scenarios {
  with_sale(shirts_and_hat([hat_back]), () => {
    expect run_command("sale.json hat")
      == failure(1, `too many of "hat": 1 bought, but 2 returned, counting earlier visits`)
  })
}

test "a wrong command line exits with 2" with scenarios {
  with_sale(plain_sale, () => {
    expect run_command("x.json") == failure(2, `"x.json": no such file or folder`)
    expect run_command("sale.json shirt=0")
      == failure(2, `"shirt=0" isn't SKU or SKU=QUANTITY, with a quantity from 1 to 1000000`)
    expect run_command("").exit_code == 2
  })
}

test "a mistake in the sale file exits with 2, and says where it is" with scenarios {
  with_sale(plain_sale, () => {
    expect_rejected(`"order": []`, `"paid": is needed`)
    expect_rejected(`"order": [], "paid": -1`, `"paid": must be 0 to 1000000000000`)
    expect_rejected(
      `"order": [], "paid": 0.001`,
      `"paid": must have at most 2 digits after the point`,
    )
    expect_rejected(
      `"order": [], "paid": 0, "retruns": []`,
      `line 1: retruns isn't allowed here. Did you mean returns?`,
    )
    expect_rejected(
      `"order": [], "paid": 0, "returns": [{"items": []}]`,
      `"returns[0].refunded": is needed`,
    )
    expect_rejected(
      `"order": [], "paid": 0, "returns": [{"items": [], "refunded": -5}]`,
      `"returns": must have refunds that add up to between 0 and a trillion`,
    )
    expect_rejected(
      `"order": [{"sku": "a", "price": 1}, {"sku": "a", "price": 2}], "paid": 3`,
      `"order": lists a sku twice: give it one line, with a quantity`,
    )
    expect_rejected(
      `"order": [{"sku": "a", "price": 1000000000000, "quantity": 1000000}], "paid": 3`,
      `"order": adds up to more than a trillion`,
    )
  })
}

// An order of one lamp with this tax rate, and a payment for it.
fn lamp_at(rate: Str) -> Text {
  "\"order\": [\{\"sku\": \"lamp\", \"price\": 50, \"tax_rate\": {rate}}], \"paid\": 54"
}

test "tax fields that don't go together exit with 2, and are named" with scenarios {
  with_sale(plain_sale, () => {
    expect_rejected(lamp_at(each("8", "0")), `"tax_paid" is needed, since a line has a "tax_rate"`)
    expect_rejected(
      `"order": [], "paid": 0, "returns": [{"items": [], "refunded": 0, "tax": 0}]`,
      `"tax_paid" is needed, since an earlier visit has "tax"`,
    )
    expect_rejected(
      `"order": [{"sku": "lamp", "price": 50}], "paid": 50, "tax_paid": 0`,
      `"tax_paid" needs a line that has a "tax_rate"`,
    )
  })
}

test "a tax figure that's out of range exits with 2, and is named" with scenarios {
  with_sale(plain_sale, () => {
    expect_rejected(lamp_at(each("-0.001", "100.001")), `"order[0].tax_rate": must be 0 to 100`)
    expect_rejected(
      lamp_at("8.8751"),
      `"order[0].tax_rate": must have at most 3 digits after the point`,
    )
    expect_rejected(lamp_at("8") + `, "tax_paid": -0.01`, `"tax_paid": must be 0 to 1000000000000`)
    expect_rejected(lamp_at("8") + `, "tax_paid": 54.01`, `"tax_paid" can't be more than "paid"`)
    expect_rejected(
      lamp_at("8") + `, "tax_paid": 4, "returns": [{"items": [], "refunded": 1, "tax": -0.01}]`,
      `"returns": must have "tax" amounts that add up to between 0 and a trillion`,
    )
  })
}

// If it were read as no tax, a till that failed to fill one in would go unnoticed.
test "a tax field can't be null" with scenarios {
  with_sale(plain_sale, () => {
    expect_rejected(lamp_at("null"), `"order[0].tax_rate": is null`)
    expect_rejected(`"order": [], "paid": 0, "tax_paid": null`, `"tax_paid": is null`)
    expect_rejected(
      lamp_at("8") + `, "tax_paid": 4, "returns": [{"items": [], "refunded": 1, "tax": null}]`,
      `"returns[0].tax": is null`,
    )
  })
}

test "a delivery that isn't an amount exits with 2, and is named" with scenarios {
  with_sale(plain_sale, () => {
    start = `"order": [], "paid": 9, "delivery": `
    expect_rejected(
      start + each("-0.01", "1000000000000.01"),
      `"delivery": must be 0 to 1000000000000`,
    )
    expect_rejected(start + "6.951", `"delivery": must have at most 2 digits after the point`)
    expect_rejected(start + "null", `"delivery": is null`)
    expect_rejected(start + `"free"`, `"delivery": must be a number`)
  })
}

test "the delivery and the tax can make up the whole payment, but no more" with scenarios {
  with_sale(plain_sale, () => {
    untaxed = `"order": [], "paid": 9, "delivery": `
    taxed = lamp_at("8") + `, "tax_paid": 4, "delivery": `
    expect run_command("-", input: "\{{untaxed}9}").exit_code == 0
    expect run_command("-", input: "\{{taxed}50}").exit_code == 0

    message = `"delivery" and any "tax_paid" can't add up to more than "paid"`
    expect_rejected(untaxed + "9.01", message)
    expect_rejected(taxed + "50.01", message)
    expect_rejected(lamp_at("8") + `, "tax_paid": 54.01, "delivery": 0`, message)
  })
}

test "the printed entry, once it's added to the file, leaves nothing to settle" with scenarios {
  with_sale(second_visit, () => {
    entry = run_command("sale.json socks").stdout.lines().last() else panic("there's a statement")
    updated = second_visit.replace(`"returns": [`, `"returns": [` + entry + ",")
    expect run_command("-", input: updated).stdout.ends_with("REFUND NOW            0.00\n")
    expect run_command("- socks", input: updated).exit_code == 1
  })
}

test "the printed entry reads back, whatever the sku" with scenarios {
  sku = each(`a"b`, `a\b`, "size=9", "-x", " a ", "é漢😀")
  sale =
    "\{\"order\": [\{\"sku\": {json.encode(sku)}, \"price\": 5}], \"paid\": 5, \"returns\": []}"
  with_sale(sale, () => {
    printed = run_command("sale.json -- '{sku}=1'").stdout
    entry = printed.lines().last() else panic("there's a statement")
    output = run_command("-", input: sale.replace("[]", "[{entry}]")).stdout
    expect output.starts_with("Kept: nothing\n")
    expect output.ends_with("Refunded earlier     5.00\nREFUND NOW           0.00\n")
  })
}

test "a sku that looks like SKU=QUANTITY isn't taken for another product" with scenarios {
  sale = """
    \{"order": [\{"sku": "size", "price": 5, "quantity": 9}, \{"sku": "size=9", "price": 100}],
     "paid": 145}
    """
  with_sale(sale, () => {
    expect run_command("sale.json size=9") == failure(
      2,
      `"size=9" is itself a sku in the order, so type "size=9=1" to return one. `
        + "If you meant a quantity, put a 0 before it",
    )
    expect run_command("sale.json size=9=1").stdout.contains("REFUND NOW           100.00\n")
    expect run_command("sale.json size=09").stdout.contains("REFUND NOW            45.00\n")
  })
}

// Either of these, if it were read as no returns, would let the same items be refunded again.
test "earlier returns can't be hidden by a null or by a second list" with scenarios {
  with_sale(plain_sale, () => {
    expect_rejected(`"order": [], "paid": 0, "returns": null`, `"returns": is null`)
    expect_rejected(
      `"order": [], "paid": 0, "returns": [], "returns": []`,
      `"returns": appears twice`,
    )
  })
}

test "a promotion that makes no sense is rejected" with scenarios {
  with_sale(plain_sale, () => {
    for (promotion, message) in [
      (`"type": "multi_buy", "skus": ["a"], "buy": 2, "pay_for": 2`, "less than its buy"),
      (`"type": "multi_buy", "skus": [], "buy": 3, "pay_for": 2`, "can't be empty"),
      (`"type": "bundle", "parts": [], "price": 1`, "can't be empty"),
      (`"type": "bundle", "parts": [{"skus": ["a"], "quantity": 0}], "price": 1`, "must be 1 to"),
      (`"type": "percent_off", "above": 1, "percent": 101`, "must be 0 to 100"),
      (`"type": "amount_off", "above": 1, "amount": 1, "percent": 1`, "isn't allowed"),
      (`"type": "raffle"`, "multi_buy"),
    ] {
      sale = `{"order": [], "paid": 0, "promotions": [{"name": "x", ` + promotion + "}]}"
      outcome = run_command("-", input: sale)
      expect outcome.exit_code == 2
      expect outcome.stderr.contains(message)
    }
  })
}

test "a promotion's name can't send control codes to the terminal" with scenarios {
  with_sale(shirts.replace("3 shirts", `\u001b[2J`), () => {
    expect run_command("sale.json").stdout.contains("\u{fffd}[2J for 2")
  })
}

// Changes one byte of a valid file, or cuts the file short there.
test "a damaged sale file doesn't crash or hang the program" (position: u16, new_byte: u8?) {
  var input = copy each(second_visit, taxed_sale).bytes
  index = Int(position) % input.size
  if new_byte is some(byte) { input[index] = byte } else { input.truncate(index) }
  _ = tasks.isolated(limits: tasks.Limits { cpu: :total(1s), memory: 1 << 28 }, () => {
    sale = json.decode_strict<Sale>(input) catch _ { return 0 }
    settlement = settle(sale, []) catch _ { return 0 }
    statement(sale, [], settlement).size
  })
}

test "a reader that goes away ends the tool with 141" with scenarios {
  with_sale(plain_sale, () => {
    process = start_command("sale.json")
    process.close_output()
    expect process.wait_for_exit(1m) == 141
  })
}
