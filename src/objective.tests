import ./combinations { nat }

fn keeping(sales: Int, orders: Size) -> Loss {
  Stakes { sales: 10, orders: nat(1000) }.loss(sales, nat(orders))
}

test "one sale outweighs any number of orders, which only settle a tie" {
  expect keeping(10, 1).is_below(keeping(9, 1000))
  expect not keeping(9, 1000).is_below(keeping(10, 1))
  expect keeping(9, 2).is_below(keeping(9, 1))
  expect not keeping(9, 1).is_below(keeping(9, 1))
}

test "a change that saves more is below one that saves less" {
  expect keeping(9, 900).minus(keeping(9, 1)).is_below(keeping(9, 1000).minus(keeping(9, 999)))
}
