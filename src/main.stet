// tender RULES [SALE]
//
// The cashier's command. It exits with 1 for a mistake in the rules or the sale, with 2 for a wrong
// command line or a file that can't be read, and with 3 if its output was lost.
import cli
import io
import system
import ./input
import ./receipt { receipt }
import ./tender

// Says which vouchers and tokens to hand over for a basket, so that the least cash is due.
data Options {
  // lines such as "goods produce soap" and "kind match no-change 1 2 buys produce"
  rules: cli.File,
  // lines such as "item 4 produce Kale", "hold 3 match 2", "forfeit-limit 1" and "save match", or
  // standard input
  sale: cli.File?,
}

Options is cli.Cli { rules as "RULES", sale as "SALE" }

type Failure { exit_code: u8, message: Text }

fn read_text(file: cli.File?, what: Str) -> Text fails Failure {
  bytes = io.reader_or_stdin(file?.path()).read_all() catch e {
    fail Failure { exit_code: 2, message: "{e.unquoted()}" }
  }

  bytes.into_text() else fail Failure { exit_code: 1, message: "{what}: the text isn't UTF-8" }
}

fn mistake_in(what: Str, line: input.BadLine) -> Failure {
  Failure { exit_code: 1, message: "{what}, line {line.number}: {line.message}" }
}

fn run(options: Options) fails Failure {
  rules_text = read_text(options.rules, "rules")
  market = input.read_market(rules_text) catch line { fail mistake_in("rules", line) }
  sale_text = read_text(options.sale, "sale")
  sale = input.read_sale(market, sale_text) catch line { fail mistake_in("sale", line) }
  split = tender.split(market, sale) catch refusal {
    fail Failure { exit_code: 1, message: refusal.text() }
  }

  io.write_stdout(receipt(sale, split)) catch e {
    fail Failure { exit_code: 3, message: "the receipt is incomplete: {e.unquoted()}" }
  }
}

fn main() -> u8 {
  options = cli.read<Options>("tender") catch e { return cli.report(e) }
  run(options) catch failure {
    return io.report(failure.exit_code, "tender: {system.unquoted_line(failure.message)}")
  }

  0
}
