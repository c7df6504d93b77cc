fn left(prepaid_minutes: Size, cents: Size?) -> Allowance { Allowance { prepaid_minutes, cents } }

test "prepaid hours go first, then the room under the cap, and the rest is written off" {
  expect Split {}.grown_to(90, 60_00, left(0, none)) == Split { billed: 90 }
  expect Split {}.grown_to(90, 60_00, left(120, 0)) == Split { prepaid: 90 }
  expect Split {}.grown_to(90, 60_00, left(30, 45_00))
    == Split { prepaid: 30, billed: 45, written_off: 15 }
}

test "only whole minutes are billed under a cap" {
  expect Split {}.grown_to(60, 100_00, left(0, 3_33)) == Split { billed: 2, written_off: 58 }
  expect Split {}.grown_to(60, 100_00, left(0, 3_32)) == Split { billed: 1, written_off: 59 }
  expect Split {}.grown_to(60, 100_00, left(0, 100_00)) == Split { billed: 60 }
}

test "free work uses neither prepaid hours nor the cap" {
  expect Split {}.grown_to(60, 0, left(120, 0)) == Split { billed: 60 }
}

test "minutes that were written off stay so when an entry grows" {
  expect Split { billed: 10, written_off: 20 }.grown_to(40, 60_00, left(0, none))
    == Split { billed: 20, written_off: 20 }
}

test "an entry that shrinks loses its write-off first, and its prepaid minutes last" {
  split = Split { prepaid: 30, billed: 45, written_off: 15 }
  expect split.trimmed_to(100) == split
  expect split.trimmed_to(80) == Split { prepaid: 30, billed: 45, written_off: 5 }
  expect split.trimmed_to(40) == Split { prepaid: 30, billed: 10 }
  expect split.trimmed_to(20) == Split { prepaid: 20 }
}
