// What `--hold-credits` leaves of a bill.
part of bills

// The lines that can be issued while this bill's credits are held. The others are left as they are
// for a later bill, since whatever they charged or wrote off at another price would stay that way.
pub fn Bill.without_credits(self) -> Bill {
  claim result.contract == @contract and result.used == @used
  claim only_adds(result.lines)

  // Each line is one of the usual ones, and none is for an entry whose credit is left off.
  claim every line in result.lines { @lines.has(line) and not is_credited(@lines, line.entry) }

  // Nothing is charged or given away on the strength of a credit that isn't issued.
  claim uses_prepaid_first(@contract, @used, result.lines)
  claim writes_off_last(@contract, @used, result.lines)
  claim if not @used.is_within(@contract) {
    every line in result.lines { is_free_of_limits(line) }
  }

  // Other work doesn't wait if the contract has room for it without the credits.
  claim if has_room_for_all(@contract, @used, @lines) {
    every line in @lines { is_credited(@lines, line.entry) or result.lines.has(line) }
  }

  credited = Set.of(@lines.filter(line => line.is_credit()).map(line => line.entry))
  var lines = List<Line>(), usage = @used
  for at, line in @lines {
    invariant usage.net_cents == @used.net_cents + lines.sum(kept => kept.cents)
    invariant usage.prepaid_minutes
      == @used.prepaid_minutes + lines.sum(kept => kept.prepaid_minutes)
    invariant only_adds(lines) and respects_limits(@contract, @used, lines)
    invariant uses_prepaid_first(@contract, @used, lines)
      and writes_off_last(@contract, @used, lines)
    invariant usage.net_cents <= @used.net_cents + @lines[..at].sum(one => max(one.cents, 0))
    invariant usage.prepaid_minutes
      <= @used.prepaid_minutes + @lines[..at].sum(one => max(one.prepaid_minutes, 0))
    invariant if has_room_for_all(@contract, @used, @lines) {
      every done in @lines[..at] { is_credited(@lines, done.entry) or lines.has(done) }
    }

    // Without its credit, an edited entry's new line would invoice the same minutes again.
    if credited.has(line.entry) or not can_follow(line, @contract, usage) { continue }
    usage = usage.after(line)
    lines.push(line)
  }

  ids = Set.of(lines.map(line => line.entry))
  var revisions = copy @revisions
  revisions.retain((id, _) => ids.has(id))
  Bill { contract: @contract, used: @used, lines, revisions }
}

// Whether a line that was priced after some credits is still right on top of this usage.
fn can_follow(line: Line, contract: Contract, usage: Usage) -> Bool {
  if not line.work.billable and line.cents == 0 and line.prepaid_minutes == 0 { return true }
  after = usage.after(line)
  if not after.is_within(contract) { return false }
  has_prepaid_left = after.prepaid_minutes < contract.prepaid_minutes
  if line.written_off_minutes > 0 {
    cap = contract.cap_cents else return false
    return not has_prepaid_left and (cap - after.net_cents) * 60 < line.hourly_cents
  }

  is_charged = line.cents > 0 or line.billed_minutes > 0 and line.hourly_cents > 0
  not (is_charged and has_prepaid_left)
}
