// share-out ORDERS FILLS [--lot SHARES] [--fees FEES] [--tax PERCENT] [--minimum YEN] [--csv TABLE]
//
// Has the old Python module deal out a block trade, narrows the spread of its average prices, and
// prints the report, or a table for booking.
import cli
import csv
import glue
import io
import system
import tasks
import ./allocation { Allocation, WrongDeal }
import ./billing { Bills, Minimum, Terms, can_cover, highest_minimum }
import ./block { Block, Count }
import ./booking
import ./input
import ./narrowing { Narrowing }
import ./old_module { OldModule }
import ./report
import ./scale { Percent }
import ./search

const default_tax: Percent = 10

type Table = bills | trades

// Shares a block trade's fills among funds, so that their average prices nearly match.
data Options {
  orders: cli.File,       // a CSV file with the columns fund and shares
  fills: cli.File,        // a CSV file with the columns fill, shares and price, in order of time
  lot_size: Count = 100,  // the shares in one lot
  fees: cli.File?,        // bill the funds, by a CSV file with the columns over, percent and plus
  tax: Percent?,          // the consumption tax on the commission (10 by default)
  minimum: Minimum?,      // the least commission for each fund, before tax (0 by default)
  csv: Table?,            // print a table for booking, in place of the report
}
  where tax is none or fees is not none, "--tax needs --fees",
    minimum is none or fees is not none, "--minimum needs --fees",
    csv != :bills or fees is not none, "--csv bills needs --fees"

Options is cli.Cli {
  orders as "ORDERS",
  fills as "FILLS",
  lot_size as "--lot SHARES",
  fees as "--fees FEES",
  tax as "--tax PERCENT",
  minimum as "--minimum YEN",
  csv as "--csv TABLE"
}

// What a run is to print. It bills the funds just when this has terms to bill them on.
type Printout = report(Terms?) | bills_table(Terms) | trades_table

fn Printout.terms(self) -> read Terms? {
  match self {
    :report(some(terms)) | :bills_table(terms) => terms
    :report(none) | :trades_table => none
  }
}

table Fault   | exit_code: u8 {
  bad_input   | 1
  unreadable  | 2
  bad_minimum | 2
  output_lost | 3
  old_module  | 4
}

data Failure { fault: Fault, message: Text }

fn read_csv<T: Owned>(
  file: cli.File,
  parse: fn(Str) -> T fails csv.ParseError | csv.RecordError | input.BadRow | input.EmptyScale,
) -> T {
  // A file that stops in mid-line gets a warning, and no other does.
  claim every io.read_text(_) returned text {
    (Log.line called) == (text.size > 0 and text[text.size - 1] != '\n')
  }

  text = io.read_text(file.path()) catch e { fail Failure { fault: :unreadable, message: "{e}" } }
  if not text.is_empty() and not text.ends_with("\n") {
    warning = "{file}: the last line has no line ending, so the file may be cut short"
    Log.line("share-out: {system.unquoted_line(warning)}")
  }

  parse(text) catch e { fail Failure { fault: :bad_input, message: "{file}: {e}" } }
}

fn read_block(options: Options) -> Block {
  // The block is made of all that was read, and with the lot size that it was read with.
  claim before Block.new(lot_size, orders, fills) {
    lot_size == options.lot_size
      and any input.parse_orders(_, size) returned parsed { size == lot_size and parsed == orders }
      and any input.parse_fills(_, size) returned parsed { size == lot_size and parsed == fills }
  }

  claim every Block.new(_, _, _) returned block { succeeds and result == block }
  claim if succeeds { Block.new returned _ }

  orders = read_csv(options.orders, text => input.parse_orders(text, options.lot_size))
  fills = read_csv(options.fills, text => input.parse_fills(text, options.lot_size))
  Block.new(options.lot_size, orders, fills) catch problem {
    fail Failure { fault: :bad_input, message: problem.message }
  }
}

// Reads the scale, if there is one, and settles what the other options leave to their defaults.
fn read_printout(options: Options) -> Printout {
  // It's what was asked for, and the report has bills just when there are fees.
  claim if succeeds {
    match result {
      :report(terms) => options.csv is none and (terms is none) == (options.fees is none)
      :bills_table(_) => options.csv == :bills
      :trades_table => options.csv == :trades
    }
  }

  // The terms are the ones that were given.
  claim if succeeds and result is :report(some(terms)) | :bills_table(terms) {
    terms.tax_rate == (options.tax else 10)
      and terms.minimum == (options.minimum else 0)
      and any input.parse_scale(_) returned scale { scale == terms.scale }
  }

  // Options refuses --csv bills without --fees.
  fees = options.fees else return if options.csv == :trades { :trades_table } else { :report(none) }

  // The trades have no bills, but a wrong scale is refused all the same.
  terms = Terms {
    scale: read_csv(fees, text => input.parse_scale(text)),
    tax_rate: options.tax else default_tax,
    minimum: options.minimum else 0,
  }

  match options.csv {
    none => :report(terms)
    some(:bills) => :bills_table(terms)
    some(:trades) => :trades_table
  }
}

fn deal(block: Block) -> Allocation {
  claim if succeeds {
    any Allocation.by_rotation(asked) returned dealt { asked == block and dealt == result }
  }

  // The call panics if Python's process dies, or if its answer doesn't fit a Deal.
  tasks.isolated(() => Allocation.by_rotation(block)) catch e {
    message = match e {
      glue.LibraryError(error) => "the old module failed: {error}"
      tasks.StopReport(stop) => "the old module gave no usable deal: {stop}"
      WrongDeal(wrong) => "the old module's deal is wrong: {wrong.message}"
    }

    fail Failure { fault: :old_module, message }
  }
}

// A run that bills nobody has no minimum to meet.
spec fn can_meet_minimum(printout: Printout, allocation: Allocation) -> Bool {
  if printout is :report(some(terms)) | :bills_table(terms) {
    can_cover(allocation, terms.scale, terms.minimum)
  }
}

// The search keeps the quantities and the total cost, so this needn't wait for it.
fn check_minimum(printout: Printout, dealt: Allocation) {
  claim succeeds == can_meet_minimum(printout, dealt)
  claim if fails { printout.terms() is some(terms) and terms.minimum > 0 }

  terms = printout.terms() else return
  highest = highest_minimum(dealt, terms.scale)
  if terms.minimum > highest {
    message = "--minimum can be at most {highest}, or this block's commission won't cover it"
    fail Failure { fault: :bad_minimum, message }
  }
}

fn output(printout: Printout, narrowing: Narrowing) -> Text {
  proved require can_meet_minimum(printout, narrowing.after)

  // The report and the tables are of the same allocation, and so are the bills in them.
  claim before Bills.new(billed, terms) {
    billed == narrowing.after and (printout == :report(terms) or printout == :bills_table(terms))
  }

  claim before report.text(reported, bills) {
    reported == narrowing
      and if printout is :report(none) {
        bills is none
      } else {
        last Bills.new(_, _) returned made and bills == made
      }
  }

  claim before booking.bills_table(block, bills) {
    block == narrowing.after.block and last Bills.new(_, _) returned made and bills == made
  }

  claim before booking.trades_table(booked) { booked == narrowing.after }

  // The result is the one that was asked for.
  claim if printout is :report(_) { last report.text(_, _) returned text and text == result }
  claim if printout is :bills_table(_) {
    last booking.bills_table(_, _) returned text and text == result
  }

  claim if printout is :trades_table {
    last booking.trades_table(_) returned text and text == result
  }

  allocation = narrowing.after
  match printout {
    :report(none) => report.text(narrowing)
    :report(some(terms)) => report.text(narrowing, Bills.new(allocation, terms))
    :bills_table(terms) => booking.bills_table(allocation.block, Bills.new(allocation, terms))
    :trades_table => booking.trades_table(allocation)
  }
}

fn run(options: Options) {
  // The output is of the search's result, which started from the old module's deal of the block
  // that was read. Nothing else is printed.
  claim before Allocation.by_rotation(block) {
    last read_block(_) returned found and found == block
  }

  claim before search.narrow(start) { last deal(_) returned dealt and dealt == start }

  claim before read_printout(given) { given == options }

  claim before check_minimum(printout, checked) {
    (last read_printout(_) returned asked and asked == printout)
      and (last deal(_) returned dealt and dealt == checked)
  }

  claim before output(printout, narrowing) {
    (last read_printout(_) returned asked and asked == printout)
      and (last search.narrow(_) returned found and found == narrowing)
  }

  claim before io.write_stdout(bytes) { last output(_, _) returned text and text.bytes == bytes }

  claim OldModule.deal.calls.size <= 1 and io.write_stdout.calls.size <= 1
  claim if succeeds { io.write_stdout returned _ }
  claim never uses Stdout except [io.write_stdout]

  // No file gets past the checks for a cut and for a hidden row.
  claim never uses files except [read_csv]
  claim never uses csv.named_reader except [input.check_quotes_and_open]

  block = read_block(options)
  printout = read_printout(options)
  dealt = deal(block)
  check_minimum(printout, dealt)
  narrowing = search.narrow(dealt)
  io.write_stdout(output(printout, narrowing)) catch e {
    what = if printout is :report(_) { "report" } else { "table" }
    fail Failure { fault: :output_lost, message: "the {what} is incomplete: {e}" }
  }
}

fn main() -> u8 {
  // It runs once, and only exits with 0 after that if the whole output was written.
  claim run.calls.size <= 1
  claim if run called { (result == 0) == (run returned _) }
  claim never uses Stdout except [run, cli.read, cli.report]

  options = cli.read<Options>("share-out") catch e { return cli.report(e) }
  run(options) catch failure {
    return io.report(failure.fault.exit_code, "share-out: {system.unquoted_line(failure.message)}")
  }

  0
}
