test "the sample's dates are of its timbers" {
  record = excavation().record
  expect record.dates.values().map(date => record.deposits.get(date.deposit)?.description else "")
    == [
      "Fallen bog oak", "Hazel hurdle, east", "Alder log, east", "Oak plank, middle",
      "Oak plank, middle", "Drifted alder trunk", "Oak plank, askew", "Pine stump",
    ]
}
