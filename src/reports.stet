// The result of a run, which its summary and its exit code are made from.
import time
import ./books { Books }
import ./invoices { Invoice }

// `through` is the last day of the period, and `books` includes the invoices in `issued`.
pub data Report {
  through: time.Date,
  books: Books,
  issued: List<Invoice> = [],
  unasked_true_ups: Map<Text, Int> = Map(),  // what each contract's would total, in cents
  held_entries: Set<Text> = Set(),           // those whose lines `--hold-credits` kept back
  is_finished: Bool = true,                  // false if something was logged that needs another run
}
