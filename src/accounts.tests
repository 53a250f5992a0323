import ./samples { at, dates, january, set }

// Each day's top-up is for the hour after this one.
fn days_of(top_ups: [(Int, Amount)], hour: Int = 11) -> Days {
  Map.of(top_ups, ((day, top_up)) => {
    (january(day), ToppedUp { top_up, minutes: set([(at(day, hour), at(day, hour + 1))]) })
  })
}

fn Account.revise(edit self, settled: Days, chosen: Dates) -> Payment {
  (account, payment) = @revised("imran", settled, chosen) else panic("these amounts are small")
  self = account
  payment
}

fn Payment.amounts(self) -> (Amount, Amount, Amount) { (@overpaid_before, @pay, @overpaid) }

test "an overpayment is carried until later top-ups cover it" {
  var account = Account.new()
  expect account.revise(days_of([(5, 200)]), dates(5, 5)).amounts() == (0, 200, 0)
  expect account.revise(days_of([(5, 155)]), dates(5, 5)).amounts() == (0, 0, 45)
  expect account.revise(days_of([(6, 30)]), dates(6, 6)).amounts() == (45, 0, 15)
  expect account.revise(days_of([(7, 300)]), dates(7, 7)).amounts() == (15, 285, 0)
  expect (account.top_ups, account.paid) == (485, 485)
}

test "only the chosen dates are replaced, and the changes are earliest first" {
  var account = Account.new()
  _ = account.revise(days_of([(9, 90), (7, 70), (6, 60), (4, 40)]), dates(1, 31))
  payment = account.revise(days_of([(8, 20), (6, 60), (5, 50)]), dates(5, 8))
  expect payment.amounts() == (0, 0, 0)
  expect payment.days == [
    Change { date: january(5), top_up: 50, was: 0 },
    Change { date: january(7), top_up: 0, was: 70 },
    Change { date: january(8), top_up: 20, was: 0 },
  ]
  expect account.days == days_of([(4, 40), (5, 50), (6, 60), (8, 20), (9, 90)])
}

test "a day's minutes are replaced even if its amount is the same" {
  var account = Account.new()
  _ = account.revise(days_of([(5, 200)]), dates(5, 5))
  expect account.revise(days_of([(5, 200)], hour: 20), dates(5, 5)).days.is_empty()
  expect account.days == days_of([(5, 200)], hour: 20)
}

test "top-ups that are too large to add up are refused, but one may move to an earlier day" {
  most: Amount = 90_000_000_000_000_000
  var account = Account.new()
  _ = account.revise(days_of([(6, most)]), dates(6, 6))
  expect account.revised("imran", days_of([(5, most)]), dates(5, 5)) is none
  expect account.revise(days_of([(5, most)]), dates(5, 6)).amounts() == (0, 0, 0)
}
