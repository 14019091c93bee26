import ./samples { amount_off, line, percent_off }

test "only the best threshold discount applies" {
  promotions = [amount_off(10, above: 50), percent_off(10, above: 80), amount_off(50, above: 500)]
  expect price([line("coat", 50)], promotions).total == 50
  expect price([line("coat", 90)], promotions).total == 80
  expect price([line("coat", 200)], promotions).applied
    == [Applied { promotion: 1, times: 1, saving: 20 }]
}

test "a percentage is rounded once, on the whole basket" {
  expect price([line("pin", 0.05, 3)], [percent_off(10, above: 0)]).total == 0.13
}
