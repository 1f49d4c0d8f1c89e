// The block's bill, and each fund's part of it.
import ./allocation { Allocation }
import ./apportion { in_proportion, round_parts }
import ./block { Yen }
import ./scale { Percent, Scale, commission_on, percentage_of }

// Its figures are in whole yen.
pub data Bill { shares: Int, amount: Int, commission: Int, tax: Int }

pub fn Bill.to_pay(self) -> Int { @amount + @commission + @tax }

// `funds` is in the orders' order.
pub data Bills { block: Bill, funds: List<Bill> }

pub fn Bills.new(allocation: Allocation, scale: Scale, tax_rate: Percent) -> Bills {
  Allocation { block, portions } = allocation
  amount = portions.sum(portion => portion.cost).to_int(:down)
  commission = commission_on(amount, scale)
  tax = percentage_of(commission, tax_rate)

  shares = portions.map(portion => portion.quantity * block.lot_size)
  amounts = round_parts(portions.map(portion => i128(portion.cost.units)), Yen(1).units)
  commissions = in_proportion(commission, shares)
  taxes = in_proportion(tax, commissions)
  Bills {
    block: Bill { shares: shares.sum(), amount, commission, tax },
    funds: List.filled_by(portions.size, fund => Bill {
      shares: shares[fund],
      amount: amounts[fund],
      commission: commissions[fund],
      tax: taxes[fund],
    }),
  }
}
