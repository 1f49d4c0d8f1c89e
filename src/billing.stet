// The block's bill, and each fund's part of it.
import ./allocation { Allocation, shares_fit, some_fund_has_lots }
import ./apportion {
  are_in_proportion, are_rounded_fairly, are_shared_with_minimum, in_proportion, round_parts,
  with_minimum,
}
import ./block { Yen, total_cost }
import ./scale { Percent, Scale, commission_on, is_commission, is_percentage, percentage_of }

// The least commission for a fund that receives shares, in whole yen before tax.
pub type Minimum = Int where 0 <= it <= 1_000_000_000, "must be from 0 to a billion"

// How a block is to be billed.
pub data Terms { scale: Scale, tax_rate: Percent, minimum: Minimum }

// What a fund or the block is charged. Its figures are in whole yen.
pub data Bill { shares: Int, amount: Int, commission: Int, tax: Int }

pub fn Bill.to_pay(self) -> Int { @amount + @commission + @tax }

// `funds` is in the orders' order.
pub data Bills { block: Bill, funds: List<Bill> }

fn block_amount(allocation: Allocation) -> Int {
  claim never panics
  claim result == total_cost(allocation.block) / 10_000
  claim 0 <= result <= Int.max_value() / 10_000

  proof shares_fit(allocation)
  allocation.portions.sum(portion => portion.cost).to_int(:down)
}

// The block's commission is enough to give the minimum to each fund that receives shares.
pub spec fn can_cover(allocation: Allocation, scale: Scale, minimum: Int) -> Bool {
  minimum * allocation.portions.count(portion => portion.quantity > 0)
    <= commission_on(total_cost(allocation.block) / 10_000, scale)
}

// With a higher minimum, the funds' commissions would add up to more than the block's.
pub fn highest_minimum(allocation: Allocation, scale: Scale) -> Int {
  claim never panics
  claim result >= 0
  claim every minimum: Int { (minimum <= result) == can_cover(allocation, scale, minimum) }

  proof some_fund_has_lots(allocation)
  commission = commission_on(block_amount(allocation), scale)
  commission / allocation.portions.count(portion => portion.quantity > 0)
}

pub fn Bills.new(allocation: Allocation, terms: Terms) -> Bills {
  proved require can_cover(allocation, terms.scale, terms.minimum)
  claim never panics
  claim result.funds.size == allocation.portions.size

  // The block is billed as one trade.
  claim result.block.amount == total_cost(allocation.block) / 10_000
  claim is_commission(result.block.commission, result.block.amount, terms.scale)
  claim is_percentage(result.block.tax, result.block.commission, terms.tax_rate)

  // The funds' bills add up to the block's.
  claim result.funds.sum(bill => bill.shares) == result.block.shares
  claim result.funds.sum(bill => bill.amount) == result.block.amount
  claim result.funds.sum(bill => bill.commission) == result.block.commission
  claim result.funds.sum(bill => bill.tax) == result.block.tax

  // Each figure is the fund's exact part, rounded by the largest remainders.
  claim every fund, portion in allocation.portions {
    result.funds[fund].shares == portion.quantity * allocation.block.lot_size
  }

  claim are_rounded_fairly(
    result.funds.map(bill => bill.amount),
    allocation.portions.map(portion => portion.cost.units),
    10_000,
  )

  claim are_shared_with_minimum(
    result.funds.map(bill => bill.commission),
    result.block.commission,
    result.funds.map(bill => bill.shares),
    terms.minimum,
  )

  claim terms.minimum > 0
    or are_in_proportion(
      result.funds.map(bill => bill.commission),
      result.block.commission,
      result.funds.map(bill => bill.shares),
    )

  claim are_in_proportion(
    result.funds.map(bill => bill.tax),
    result.block.tax,
    result.funds.map(bill => bill.commission),
  )

  // No fund that receives shares is billed less than the minimum. One that's billed more is less
  // than a yen above its exact part without a minimum.
  claim every bill in result.funds { bill.shares == 0 or bill.commission >= terms.minimum }
  claim every bill in result.funds {
    bill.commission <= terms.minimum
      or (bill.commission - 1) * result.block.shares < result.block.commission * bill.shares
  }

  // A fund that receives nothing pays nothing, so the table that leaves it out loses no yen.
  claim every bill in result.funds {
    if bill.shares == 0 { bill.amount == 0 and bill.commission == 0 and bill.tax == 0 }
  }

  // No figure is negative, and what's to pay can be counted.
  claim every bill in result.funds + [result.block] {
    bill.amount >= 0
      and bill.commission >= 0
      and bill.tax >= 0
      and bill.amount + bill.commission + bill.tax <= Int.max_value()
  }

  proof shares_fit(allocation)
  Allocation { block, portions } = allocation
  Terms { scale, tax_rate, minimum } = terms
  amount = block_amount(allocation)
  commission = commission_on(amount, scale)
  tax = percentage_of(commission, tax_rate)

  shares = portions.map(portion => portion.quantity * block.lot_size)
  prove shares.count(own => own > 0) == portions.count(portion => portion.quantity > 0)
  amounts = round_parts(portions.map(portion => i128(portion.cost.units)), Yen(1).units)
  commissions = with_minimum(commission, shares, minimum)
  taxes = in_proportion(tax, commissions)
  funds = List.filled_by(portions.size, fund => Bill {
    shares: shares[fund],
    amount: amounts[fund],
    commission: commissions[fund],
    tax: taxes[fund],
  })

  proof {
    prove funds.map(bill => bill.shares) == shares
    prove funds.map(bill => bill.amount) == amounts
    prove funds.map(bill => bill.commission) == commissions
    prove funds.map(bill => bill.tax) == taxes
    prove every fund in 0..portions.size {
      amounts[fund] <= amount and commissions[fund] <= commission and taxes[fund] <= tax
    }
  }

  Bills { block: Bill { shares: shares.sum(), amount, commission, tax }, funds }
}
