// timebill [--through DATE]
//
// Turns the approved hours on the time service into invoices on the invoice service. TIME_URL and
// INVOICE_URL say where they are, and TIME_TOKEN and INVOICE_TOKEN are their tokens.
import cli
import io
import time
import ./books { Services, Unreadable }
import ./invoice_service { InvoiceService }
import ./ledger { Discrepancy }
import ./runs
import ./summary { summary }
import ./time_service { TimeService }

// Turns approved hours into invoices.
data Options {
  through: time.Date?,  // bill work up to this day, and not up to today in UTC
}

Options is cli.Cli { through as "--through DATE" }

const unfinished: u8 = 1
const bad_setting: u8 = 2
const nothing_billed: u8 = 3

fn connect() -> Services {
  Services { timesheets: TimeService.from_env(), invoicing: InvoiceService.from_env() }
}

fn main() -> u8 {
  options = cli.read<Options>("timebill") catch e { return cli.report(e) }
  services = connect() catch e { return io.report(bad_setting, "timebill: {e}") }
  through = options.through else time.date(Clock.now())

  report = runs.bill_all(services, through) catch failure {
    return match failure {
      Unreadable(e) => io.report(nothing_billed, "timebill: {e.reason}")
      Discrepancy(e) => io.report(nothing_billed, "timebill: {e}")
    }
  }

  text = summary(report.books, report.issued, through) catch e {
    return io.report(unfinished, "timebill: {e}")
  }

  io.write_stdout(text) catch e {
    return io.report(unfinished, "timebill: the summary was lost: {e}")
  }

  if report.is_finished { 0 } else { unfinished }
}
