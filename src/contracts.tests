import ./samples { acme, day }

test "work has its role's latest rate that had begun by its date" {
  expect acme().rate_for("developer", day("2027-01-01")) == 60_00
  expect acme().rate_for("developer", day("2027-01-31")) == 60_00
  expect acme().rate_for("developer", day("2027-02-01")) == 120_00
  expect acme().rate_for("developer", day("9999-12-31")) == 120_00
  expect acme().rate_for("lead", day("2027-02-01")) == 100_00
}

test "there's no rate for an unknown role, or before the first one begins" {
  expect acme().rate_for("designer", day("2027-02-01")) is none
  expect acme().rate_for("developer", day("2026-12-31")) is none
  expect Contract { ..acme(), rates: [] }.rate_for("lead", day("2027-02-01")) is none
}

test "two rates from the same day count only if they agree" {
  var contract = acme()
  contract.rates.push(Rate { role: "lead", from: day("2027-01-01"), hourly_cents: 100_00 })
  contract.rates.push(Rate { role: "developer", from: day("2027-01-01"), hourly_cents: 61_00 })
  expect contract.rate_for("lead", day("2027-01-10")) == 100_00
  expect contract.rate_for("developer", day("2027-01-10")) is none
  expect contract.rate_for("developer", day("2027-02-10")) == 120_00
}
