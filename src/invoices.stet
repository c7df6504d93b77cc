// Invoices as the invoice service keeps them.
import json { Json }
import ./contracts { ContractId }
import ./entries { EntryId, Work }
import ./money { HourlyCents }

pub type MinutesChange = Int where -100_000 <= it <= 100_000
pub type Cents = Int where -1_000_000_000_000_000 <= it <= 1_000_000_000_000_000

// What one invoice adds to an entry's account. A credit has negative minutes and cents.
pub data Line {
  entry: EntryId,
  work: Work,
  hourly_cents: HourlyCents,
  prepaid_minutes: MinutesChange = 0,
  billed_minutes: MinutesChange = 0,
  written_off_minutes: MinutesChange = 0,
  cents: Cents = 0,
}

pub fn Line.minutes(self) -> Int { @prepaid_minutes + @billed_minutes + @written_off_minutes }

// Whether it takes anything back, even minutes that cost nothing.
pub fn Line.is_credit(self) -> Bool {
  @prepaid_minutes < 0 or @billed_minutes < 0 or @written_off_minutes < 0 or @cents < 0
}

pub spec fn minutes_for(lines: [Line], id: Str) -> Int {
  lines.sum(line => if line.entry == id {
    line.prepaid_minutes + line.billed_minutes + line.written_off_minutes
  } else {
    0
  })
}

pub type Status = draft | issued | void

// `L` is `Line`, except while an invoice's JSON is being read.
pub data InvoiceOf<L> {
  reference: Text,
  version: Int,
  status: Status,
  number: Text? = none,
  contract: ContractId,
  client: Text,
  lines: List<L> = [],
  total_cents: Cents,
}

// Its `lines` are only those for time, and may be empty. Its `total_cents` also covers anything
// else that a person added.
pub type Invoice = InvoiceOf<Line>

// What the desk knows it by.
pub fn InvoiceOf.name(self) -> Text { @number else @reference }

pub fn entry_ids(invoice: Invoice) -> Set<EntryId> { Set.of(invoice.lines.map(line => line.entry)) }

pub InvoiceOf<L: Json> is Json
pub Line is Json
