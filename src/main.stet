// refund SALE [ITEM...]
//
// Reads the sale file, settles the return of the items, and prints a statement. It saves nothing.
import cli
import io
import json
import system
import ./budget { TooComplex }
import ./order { Item, ReturnError, Sku, can_return, kept_lines, max_quantity, parse_item }
import ./sale { Sale }
import ./settlement { settle }
import ./statement { statement }

// Works out the refund for a return, by repricing the kept items under the original promotions.
data Options {
  sale: cli.FileOrDash,  // a JSON file with the order, payment, promotions and earlier returns
  items: List<Text>,     // what's coming back now, as SKU or SKU=QUANTITY
}

Options is cli.Cli { sale as "SALE", items as "ITEM" }

// The ways that a run can fail. Any text is the message for the clerk.
type Failure = refused(Text) | bad_input(Text) | write_failed(Text) | too_complex

fn read_sale(file: cli.FileOrDash) -> Sale {
  // The earlier returns are possible by themselves, so only this visit's items can be refused.
  claim if succeeds { can_return(result.order, result.returned_earlier()) }

  contents = io.reader_or_stdin(file.path()).read_all() catch e { fail Failure.bad_input("{e}") }

  // Strict, since a misspelled "returns" would otherwise refund the same items again.
  sale = json.decode_strict<Sale>(contents) catch e {
    fail Failure.bad_input("in the sale file, {e}")
  }

  _ = kept_lines(sale.order, sale.returned_earlier()) catch e {
    fail Failure.bad_input("in the sale file, \"returns\": {describe(e)}")
  }

  sale
}

fn read_item(text: Str, skus: Set<Sku>) -> Item {
  // "size=9" could be that product or nine of "size", and only the clerk knows which.
  if text.has('=') and skus.has(text) {
    fail Failure.bad_input(
      "\"{text}\" is itself a sku in the order, so type \"{text}=1\" to return one. "
        + "If you meant a quantity, put a 0 before it"
    )
  }

  parse_item(text) else fail Failure.bad_input(
    "\"{text}\" isn't SKU or SKU=QUANTITY, with a quantity from 1 to {max_quantity}"
  )
}

fn describe(problem: ReturnError) -> Text {
  match problem {
    :not_in_order(sku) => "\"{sku}\" isn't in the order"
    :too_many(sku, bought, returned) =>
      "too many of \"{sku}\": {bought} bought, but {returned} returned"
  }
}

fn run(options: Options) {
  // The statement is for the sale that was read and the items that were typed.
  claim if succeeds {
    any read_sale(_) returned sale {
      any print_statement(settled, returning) returned _ {
        settled == sale
          and returning.size == options.items.size
          and every at, text in options.items { parse_item(text) == returning[at] }
      }
    }
  }

  // A clerk who types one of the order's skus never gets a statement for some other product.
  claim before print_statement(settled, returning) {
    returning.size == options.items.size and every at, text in options.items {
      if settled.order.any(line => line.sku == text) { returning[at].sku == text }
    }
  }

  sale = read_sale(options.sale)
  skus = Set.of(sale.order.map(line => line.sku))
  returning = options.items.map(text => read_item(text, skus))
  print_statement(sale, returning)
}

fn print_statement(sale: Sale, returning: [Item]) {
  // What's printed is the statement for this return, and a return that's refused prints nothing.
  claim if succeeds {
    settle(sale, returning) returns settlement
      and io.printed() == statement(sale, returning, settlement)
  }

  claim if settle failed _ { fails and io.printed() == "" }
  claim (fails Failure.refused(_)) == (settle failed ReturnError(_))
  claim (fails Failure.too_complex) == (settle failed TooComplex(_))

  settlement = settle(sale, returning) catch e {
    match e {
      ReturnError(problem) => {
        hint = if problem is :too_many(..) { ", counting earlier visits" } else { "" }
        fail Failure.refused(describe(problem) + hint)
      }
      TooComplex(_) => fail Failure.too_complex
    }
  }

  io.with_stdout(print => print(statement(sale, returning, settlement))) catch e {
    fail Failure.write_failed("the statement is incomplete: {e}")
  }
}

// Prints the message on standard error, with any control characters escaped, and returns the code.
fn report_error(exit_code: u8, message: Str) -> u8 {
  io.report(exit_code, "refund: {system.unquoted_line(message)}")
}

fn main() -> u8 {
  // Nothing is printed but the help, or one statement.
  claim never uses Stdout except [print_statement, cli.read, cli.report]
  claim print_statement.calls.size <= 1

  // Exiting with 0 means that the statement, or the help, was printed.
  claim if result == 0 { run returned _ or cli.report called }

  options = cli.read<Options>("refund") catch e { return cli.report(e) }
  run(options) catch failure {
    return match failure {
      :refused(message) => report_error(1, message)
      :bad_input(message) => report_error(2, message)
      :write_failed(message) => report_error(3, message)
      :too_complex => report_error(4, "the kept items are too complex to price")
    }
  }

  0
}
