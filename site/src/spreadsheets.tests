test "a second list keeps whatever it doesn't mention" {
  record = imported(Record(), [
    Sheet { name: "a.csv", text: "deposit,description,material\n1,Plank,Timber\n2,Moss,peat\n" },
    Sheet { name: "b.csv", text: "deposit,description\n1,Oak plank\n2,\n" },
  ])
  expect record.deposits.values() == [
    Deposit { number: 1, material: :timber, description: "Oak plank" },
    Deposit { number: 2, material: :peat, description: "Moss" },
  ]
}
