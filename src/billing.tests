import ./block { Block, Fill, Order }
import ./input
import ./samples { block_of }

fn bills_of(block: Block, tiers: Str, tax_rate: Percent, minimum: Minimum = 0) -> Bills {
  scale = input.parse_scale("over,percent,plus\n{tiers}")
  Bills.new(Allocation.by_rotation(block), Terms { scale, tax_rate, minimum })
}

test "the amount is rounded down before it chooses a tier" {
  bills = bills_of(block_of([2, 2], [(4, 2500.0024)]), "0,0,535\n1000000,0,640", 8)
  expect bills.block == Bill { shares: 400, amount: 1_000_000, commission: 535, tax: 42 }
  expect bills.block.to_pay() == 1_000_577
}

test "the commission is rounded down before it's taxed" {
  // 90% of the exact 1.9 yen would come to a yen.
  bills = bills_of(block_of([1], [(1, 1)]), "0,1.9,0", 90)
  expect bills.block == Bill { shares: 100, amount: 100, commission: 1, tax: 0 }
}

test "a fund's amount goes by its own cost, and not by its part of the rounded amount" {
  // The costs are 1,000.9 and 0.8. In proportion to 1,001 yen, they would be 1,000.2 and 0.8.
  bills = bills_of(block_of([1, 1], [(1, 10.009), (1, 0.008)]), "0,0,0", 10)
  expect bills.funds.map(bill => bill.amount) == [1001, 0]
}

test "the commission goes by shares, and the tax by the whole-yen commission" {
  // The first fund has the higher cost, and the second more shares.
  block = block_of([2, 3], [(1, 900), (4, 1)])
  expect bills_of(block, "0,0,50", 0).funds.map(bill => bill.commission) == [20, 30]
  expect bills_of(block, "0,0,2", 50).funds.map(bill => (bill.commission, bill.tax))
    == [(1, 1), (1, 0)]
}

test "a fund that receives nothing pays nothing" {
  bills = bills_of(block_of([1, 9, 9], [(2, 500.005)]), "0,0,1", 100)
  expect bills.funds == [
    Bill { shares: 0, amount: 0, commission: 0, tax: 0 },
    Bill { shares: 100, amount: 50_001, commission: 1, tax: 1 },
    Bill { shares: 100, amount: 50_000, commission: 0, tax: 0 },
  ]
}

test "a block of less than a yen is billed by the first tier" {
  bills = bills_of(block_of([1], [(1, 0.0001)]), "0,100,7\n1,0,9", 0)
  expect bills.funds == [Bill { shares: 100, amount: 0, commission: 7, tax: 0 }]
}

test "the most shares can be billed on the dearest scale" {
  most = Int.max_value()
  orders: List<Order> = [Order { fund: "A", lots: most - 1 }, Order { fund: "B", lots: 1 }]
  block = Block.new(1, orders, [Fill { id: "F", lots: most, price: 0.0001 }])
  bills = bills_of(block, "0,100,1000000000", 100)
  expect bills.block.to_pay() == 3 * 922_337_203_685_477 + 2_000_000_000
  expect bills.funds.map(bill => bill.to_pay()) == [bills.block.to_pay(), 0]
}

test "the minimum is before tax, and only for the funds that receive shares" {
  bills = bills_of(block_of([1, 90, 10], [(10, 1)]), "0,0,1000", 10, minimum: 300)
  expect bills.block == Bill { shares: 1000, amount: 1000, commission: 1000, tax: 100 }
  expect bills.funds == [
    Bill { shares: 0, amount: 0, commission: 0, tax: 0 },
    Bill { shares: 900, amount: 900, commission: 700, tax: 70 },
    Bill { shares: 100, amount: 100, commission: 300, tax: 30 },
  ]
}

test "the highest minimum is an equal part for each fund that receives shares, rounded down" {
  allocation = Allocation.by_rotation(block_of([1, 90, 10], [(10, 1)]))
  (commission, highest) = each((0, 0), (1, 0), (1000, 500), (1001, 500))
  scale = input.parse_scale("over,percent,plus\n0,0,{commission}")
  expect highest_minimum(allocation, scale) == highest
}
