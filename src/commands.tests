// Ways to run the real main on a simulated machine.
import server/scenarios { CommandResult, run_command }
import ./main

// Runs a test's commands on a machine that has this sale in sale.json.
pub fn with_sale(sale: Str, scene: fn()) {
  scenarios.run(main.main, autostart: false, files: [("sale.json", sale)], scene)
}

pub fn expect_statement(sale: Str, items: Str, statement: Str) {
  with_sale(sale, () => {
    expect run_command("sale.json {items}") == CommandResult { stdout: statement }
  })
}

// Expects the exit code for a mistake in the command or the file, and a message with these words.
pub fn expect_mistake(sale: Str, items: Str, naming: Str) {
  with_sale(sale, () => {
    run = run_command("sale.json {items}")
    expect run.exit_code == 2 and run.stdout == "" and run.stderr.contains(naming)
  })
}
