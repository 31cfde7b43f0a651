// What every part of the search is after: to lose the fewest sales, and then the fewest orders.
import big { Integer, Nat }

// What some arrangement loses. It may also be how much a change adds to that, and then be negative.
pub data Loss { sales: Int, orders: Integer }

pub fn Loss.is_below(self, other: Loss) -> Bool {
  if @sales == other.sales { @orders.compare(other.orders) < 0 } else { @sales < other.sales }
}

pub fn Loss.plus(self, other: Loss) -> Loss {
  Loss { sales: @sales + other.sales, orders: @orders.add(other.orders) }
}

pub fn Loss.minus(self, other: Loss) -> Loss {
  Loss { sales: @sales - other.sales, orders: @orders.sub(other.orders) }
}

pub fn Loss.order_count(self) -> Nat {
  require not @orders.negative

  @orders.magnitude
}

// All the sales and orders that a listing stands for.
pub data Stakes { sales: Int, orders: Nat }

pub fn Stakes.loss(self, kept_sales: Int, kept_orders: Nat) -> Loss {
  orders = @orders.checked_sub(kept_orders) else panic("arranging adds no order")
  Loss { sales: @sales - kept_sales, orders: orders.to_integer() }
}
