// timebill [--through DATE] [--dry-run] [--true-up CONTRACT]...
// timebill [--through DATE] [--dry-run] --hold-credits
// timebill --reprint NUMBER [--reprint NUMBER]...
//
// Turns the approved hours on the time service into invoices on the invoice service. TIME_URL and
// INVOICE_URL say where they are, and TIME_TOKEN and INVOICE_TOKEN are their tokens.
import cli
import io
import time
import ./api
import ./billing
import ./bills { Bill, only_adds }
import ./books { Books, Services, Unreadable }
import ./disputes { StrayMark }
import ./invoice_service { InvoiceService }
import ./reports { Report }
import ./reprints { NotIssued }
import ./runs { Unlisted }
import ./summary { invoices_summary, summary }
import ./time_service { TimeService }

// Turns approved hours into invoices.
data Options {
  through: time.Date?,  // bill work up to this day, and not up to today in UTC
  dry_run: Bool,        // print the summary, but change nothing
  hold_credits: Bool,   // bill as usual, but leave credits for a run without this option
  true_up: List<Text>,  // after billing, price this contract's invoiced work on its current terms
  reprint: List<Text>,  // print an issued invoice and its write-offs again, and change nothing
}
  where not hold_credits or true_up.is_empty(), "--hold-credits can't be used with --true-up",
    not hold_credits or reprint.is_empty(), "--hold-credits can't be used with --reprint",
    reprint.is_empty() or true_up.is_empty(), "--reprint can't be used with --true-up",
    reprint.is_empty() or through is none, "--reprint can't be used with --through",
    reprint.is_empty() or not dry_run, "--reprint can't be used with --dry-run"

Options is cli.Cli {
  through as "--through DATE", true_up as "--true-up CONTRACT", reprint as "--reprint NUMBER"
}

// The claims on `api.write`, `billing.send`, `Books.bills` and `Books.true_ups` would mean little
// if there were ways around them.
claim never uses network except [api.get, api.write]
claim never uses InvoiceService.issue except [billing.send]
claim never uses Bill.plan except [Books.bills]
claim never uses Bill.true_up except [Books.true_ups]

const unfinished: u8 = 1
const bad_setting: u8 = 2
const nothing_changed: u8 = 3

fn connect() -> Services {
  Services { timesheets: TimeService.from_env(), invoicing: InvoiceService.from_env() }
}

fn run(services: Services, options: Options, through: time.Date) -> Report {
  claim if options.dry_run { api.write never called }

  named = Set.of(options.true_up)
  if options.dry_run {
    runs.preview(services, through, named, options.hold_credits)
  } else {
    runs.bill_all(services, through, named, options.hold_credits)
  }
}

fn bill(options: Options) -> u8 {
  services = connect() catch e { return io.report(bad_setting, "timebill: {e}") }
  through = options.through else time.date(Clock.now())
  report = run(services, options, through) catch failure {
    return match failure {
      Unreadable(e) => io.report(nothing_changed, "timebill: {e.reason}")
      StrayMark(e) => io.report(nothing_changed, "timebill: {e}")
      Unlisted(e) => {
        for name in e.names {
          Log.line("timebill: the time service lists no contract {name}")
        }

        bad_setting
      }
    }
  }

  text = summary(report)
  notice = if options.dry_run { "This is a dry run, so nothing was changed.\n\n" } else { "" }
  print(notice + text, if report.is_finished { 0 } else { unfinished })
}

fn reprint(numbers: [Text]) -> u8 {
  invoicing = InvoiceService.from_env() catch e { return io.report(bad_setting, "timebill: {e}") }
  found = reprints.find(invoicing, numbers) catch failure {
    return match failure {
      Unreadable(e) => io.report(nothing_changed, "timebill: {e.reason}")
      NotIssued(e) => {
        for number in e.numbers {
          Log.line("timebill: no issued invoice has the number {number}")
        }

        bad_setting
      }
    }
  }

  print(invoices_summary(found), 0)
}

// Returns `exit_code`, unless the text is lost.
fn print(text: Str, exit_code: u8) -> u8 {
  io.write_stdout(text) catch e {
    return io.report(unfinished, "timebill: the summary was lost: {e}")
  }

  exit_code
}

fn carry_out(options: Options) -> u8 {
  claim if not options.reprint.is_empty() { api.write never called }

  // With `--hold-credits`, nothing that's issued takes back a minute or a cent.
  claim before InvoiceService.issue(_, verified) {
    if options.hold_credits { only_adds(verified.draft.lines) }
  }

  if options.reprint.is_empty() { bill(options) } else { reprint(options.reprint) }
}

fn main() -> u8 {
  options = cli.read<Options>("timebill") catch e { return cli.report(e) }
  carry_out(options)
}
