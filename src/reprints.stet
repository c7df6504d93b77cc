// Finds past invoices for the desk. It asks only the invoice service, so it doesn't matter whether
// the records agree.
import ./books { read_invoices }
import ./invoice_service { InvoiceService }
import ./invoices { Invoice }

pub data NotIssued { numbers: List<Text> }

// The issued invoices with these numbers, in that order and each once.
pub fn find(invoicing: InvoiceService, numbers: [Text]) -> List<Invoice> {
  by_number = read_invoices(invoicing).group_by(invoice => invoice.number)
  var found = List<Invoice>(), unknown = List<Text>()
  for number in Set.of(numbers) {
    if by_number.get(number) is some(issued) { found.extend(issued) } else { unknown.push(number) }
  }

  if not unknown.is_empty() { fail NotIssued { numbers: unknown } }
  found
}
