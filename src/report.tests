import ./samples { block_of }

expect with_places(1234.5, 1) == "1,234.5"
expect with_places(1234.5, 4) == "1,234.5000"
expect with_places(1000, 0) == "1,000"
expect places_needed(1000) == 0 and places_needed(0) == 0 and places_needed(10.025) == 3

fn report_of(block: Block) -> Text { text(Narrowing.new(Allocation.by_rotation(block))) }

test "a fund that gets nothing has no average, and no part in the spread" {
  expect report_of(block_of([1, 9, 9], [(3, 999.9), (1, 1001)])) == """
    Funds
    Fund    Ordered  Received     Cost  Average in rotation  Average now
    fund 0      100         0        0                    -            -
    fund 1      900       200  199,980             999.9000     999.9000
    fund 2      900       200  200,090           1,000.4500   1,000.4500

    Spread of average prices
    In rotation  0.5500
    Now          0.5500

    Allocations
    Fund    Fill  Shares    Price     Cost
    fund 1  F0       200    999.9  199,980
    fund 2  F0       100    999.9   99,990
    fund 2  F1       100  1,001.0  100,100

    Reconciliation
    Fill     Price  Filled  Allocated  Cost filled  Cost allocated  Difference
    F0       999.9     300        300      299,970         299,970           0
    F1     1,001.0     100        100      100,100         100,100           0
    Total              400        400      400,070         400,070           0

    """
}

test "a fraction of a yen is shown, and not rounded" {
  report = report_of(block_of([1, 1], [(2, 100.0025)]))
  expect report.contains("10,000.25") and report.contains("20,000.50")
}
