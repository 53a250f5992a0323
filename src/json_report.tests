import ./samples { batch_four }

test "a batch is a line for each rider, with every field" {
  expect describe_batch(batch_four()).lines() == [
    `{"batch":4,"rider":"imran","pay":255.00,"overpaid_before":45.00,"overpaid":0.00,`
      + `"days":[{"date":"2027-01-06","top_up":300.00,"was":0.00}]}`,
    `{"batch":4,"rider":"a\nb","pay":0.00,"overpaid_before":0.01,"overpaid":180.01,`
      + `"days":[{"date":"2027-01-05","top_up":0.00,"was":180.00}]}`,
  ]
  expect describe_batch(Batch { ..batch_four(), total: 0, payments: [] }) == ""
}

test "a rider's totals are one line" {
  expect describe_totals("imran", Account { days: Map(), top_ups: 155, paid: 200 })
    == `{"rider":"imran","top_ups":155.00,"paid":200.00,"overpaid":45.00}` + "\n"
}
