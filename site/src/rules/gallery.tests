import ./plan { Plan }

test "every curve of every example gets a full fan" {
  plan = Plan(each(Example.all).design())
  expect not plan.fans.is_empty() and plan.fans.all(fan => fan.threads.size >= 20)
}
