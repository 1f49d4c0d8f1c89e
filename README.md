# share-out
Shares a block trade's fills among client funds, so that their average prices nearly match.

The brokerage's old Python module, legacy/rotation.py, settles each fund's quantity and deals out the lots in rotation. That leaves the small funds with the early prices and the large ones with the late. This command keeps the quantities, and exchanges one or two lots at a time between funds until no such exchange would narrow the spread: the gap between the best average price and the worst. That isn't always the narrowest spread that any allocation could have.

## Running it
Building needs Python 3.11 or later and a C compiler. Keep the folder main.foreign beside the program.

    stet build
    tmp/main example/orders.csv example/fills.csv

Both files are CSV in UTF-8, with a header row. The orders have the columns `fund` and `shares`. The fills have `fill`, `shares` and `price`, and are listed in the order in which they were made. A lot is 100 shares, unless you give another size, as in `--lot 10`.

If the fills have a column called `side`, or one called `code`, every row must have the same value in it as the first, so that a sale or another stock isn't shared out as part of the block. Values are compared as names are, and a blank is a value too. In the orders, those columns are ignored.

A fund or a fill that's listed twice is refused, even in another case or width, as with `年金ファンド` and `年金ﾌｧﾝﾄﾞ`. So is a row of totals, which is any row whose whole name is one of these, in any case or width, and with or without spaces:

> Total, Totals, Subtotal, Grand total, Sum, 計, 合計, 小計, 総計, 総合計, 集計

A name that only contains one, like `Total Return`, is accepted. A total under any other name isn't noticed. A name with a free-standing voicing mark, such as `ファント゛`, isn't taken for `ファンド` or `ﾌｧﾝﾄﾞ`, so a row that's repeated in that spelling gets a second share.

Two stray quotes, such as ditto marks in a column of notes, make one cell of the rows between them. So a cell that holds both a comma and a line break is refused, in any column of the orders, the fills or the scale, and in the header too. So is a row that has a cell of just a line break, if two of its lines each have the commas of a whole row.

If the last line of the orders, the fills or the scale has no line ending, a warning on standard error says that the file may be cut short. Good files can lack one too, so the output and the exit code are the same.

The report begins like this, and goes on to list the allocations and to reconcile them with each fill. example/report.txt has all of it.

    Funds
    Fund          Ordered  Received       Cost  Average in rotation  Average now
    年金ファンド    1,000       800  2,004,400           2,507.8750   2,505.5000
    Topix Core        600       400  1,002,150           2,502.8750   2,505.3750
    Small Cap         400       300    751,600           2,502.3333   2,505.3333

    Spread of average prices
    In rotation  5.5417
    Now          0.1667

It exits with 1 for a mistake in a file, 2 for a wrong option, a minimum that can't be met or a file that can't be read, 3 if the report or table couldn't be written, and 4 if the old module fails or deals wrongly.

## What isn't noticed
These give wrong figures, with no warning:
- A file of only sales, which is shared out as purchases.
- A side or a stock under another header, such as `Side` or `銘柄`.
- A file that's cut at a line's end.
- A price of `2,500` without quotes, if it spills into an unused column that the row leaves off. It's read as 2 yen.
- A ditto mark that ends the header, above a row that starts with one. That row is read as more headings, if all the later lines pair up in the same way.

## How long it takes
The times are about the same whether the orders are listed upward, downward or mixed. The prices here are at half-yen ticks, except in the last row.

| Funds | Fills | Time |
|-|-|-|
| 1,000, of 100 to 100,000 shares | 20, from 500 to 509.5 | 5 s |
| 500, of 200 to 100,000 shares | 20,000, rising over 10 yen | 5 s |
| The same 500 | 20,000, rising over 50 yen | 8 s |
| 100, of very different sizes | 20,000, at wandering prices | 1 s |
| 500 of those | The same | 10 s |
| 2,000 of those | The same | 2 minutes, and 1 GB of memory |
| 100 | 2,000, each at a price of its own | 1 to 50 s |

The search goes over every pair of funds, and over them again until nothing helps, so the time grows at least with the square of their number. It also grows with the square of the number of different prices.

## Bills and booking
    tmp/main example/orders.csv example/fills.csv --fees example/fees.csv

`--fees` names a commission scale, which is a CSV file with the columns `over`, `percent` and `plus`. `over` is whole yen, starts at 0 and rises from row to row. `plus` is whole yen, up to a billion. `percent` is from 0 to 100, with at most four decimal places. So is `--tax`, the consumption tax, which needs `--fees` and is 10 by default.

The block is billed as one trade, and each figure is rounded down to the yen before it's used. The commission is `percent` of the whole amount and `plus` besides, by the last row whose `over` is less than the amount, or else the first. The report then ends with the bills:

    Bills
    Fund          Shares     Amount  Commission    Tax     To pay
    年金ファンド     800  2,004,400      19,372  1,937  2,025,709
    Topix Core       400  1,002,150       9,686    969  1,012,805
    Small Cap        300    751,600       7,265    726    759,591
    Total          1,500  3,758,150      36,323  3,632  3,798,105

A fund's amount goes by its own cost, its commission by its shares, and its tax by its whole-yen commission. Each is rounded down, and the yen left over go to the largest remainders, with a tie to the fund that's listed first.

`--minimum YEN` sets the least commission for a fund that receives shares. It's whole yen before tax, from 0 to a billion, and is 0 by default. It needs `--fees`. A fund whose exact part is below the minimum pays the minimum, and the others share the rest by their shares. If that takes another below it, that one pays the minimum too, and so on. The parts are then rounded as above. With `--minimum 8000`, these three funds pay 18,882, 9,441 and 8,000, and with 9500 they pay 17,323, 9,500 and 9,500.

The minimum never changes the block's commission. If that's too small to give every fund that receives shares the minimum, nothing is billed, and the message gives the highest minimum that would do, which here is 12107. `--csv trades` has no bills, so it's printed all the same.

`--csv` prints one table in place of the report:
- `--csv bills` has the columns `fund,shares,amount,commission,tax,to_pay`, and needs `--fees`.
- `--csv trades` has `fund,price,shares`, with a row for each price at which a fund receives shares, from low to high.

Neither has a row of totals, or one for a fund that receives nothing. They're meant for a program to read, and names are exactly as they were read, so a spreadsheet would take a name that starts with `=` for a formula.

## What's proved
The proofs cover the work between reading and printing. It's only tested that your files and options, including `--fees`, `--tax` and `--minimum`, reach that work as you gave them, and that its figures are laid out correctly.

**Checked on every run.** Nothing is proved about the old Python module, so its deal is checked. Each fund has to get the quantity that the module settled, and no more than it ordered, and every fill has to be used up exactly. It's proved that this check passes just the deals that meet those rules, and can't crash.

**Proved,** of a file that's accepted:
- No order or fill is named like a total, or has the same name as another. Which names count as totals, or as the same, is only tested.
- All the fills have the same `side` and the same `code`. Finding those columns, and which values count as the same, is only tested.
- In a scale, `over` starts at 0 and rises.
- A line goes to standard error just when the file stops in mid-line. Its wording is only tested.

**Proved,** from the orders and fills as they were read:
- They're accepted as a block unless there are no fills, more was filled than ordered, or the shares or the cost are too large to count.
- The old module is asked once, and is given this block's own orders and fills, in order.
- The search starts from the module's deal, and the report, the bills and the tables are made from the search's result.
- At most one report or table is printed. Once a run has begun to read the files, it only exits with 0 if all of that output was written.
- The search ends, and doesn't crash or overflow, even on the costliest block. That doesn't limit its time or its memory.

**Proved,** of the allocation that the search ends with:
- Each fund receives exactly its settled quantity, in whole lots.
- Every fill is used up exactly.
- Each fund's cost is that of the lots it receives, and the funds' costs add up to exactly the fills' cost.
- Both spreads are the true gaps between the best and worst averages, and the new one is never wider than the rotation's. They're compared exactly. Averages and spreads are only rounded for the report, and a half goes up.
- No exchange of one lot for one, or two for two, between any two funds would narrow the spread.

**Proved,** of that allocation's bills and trades:
- The block's amount, commission and tax follow the rules above. Working out the bills doesn't crash or overflow, for any block and scale, and any minimum that isn't refused.
- The funds' amounts, commissions and taxes each add up to exactly the block's. Each is less than a yen from the fund's exact part, and the spare yen go to the largest remainders, with a tie to the first listed.
- No fund that receives shares is billed less commission than the minimum.
- Before rounding, each of those funds pays the same commission per share, or the minimum if that's more. With a minimum of 0, the commission goes by shares alone.
- Apart from rounding, a minimum never raises the commission of a fund that pays more than the minimum.
- A minimum is refused as too high for the block just when there are bills to print, and the block's commission can't cover it for every fund that receives shares.
- No figure is negative, and a fund that receives nothing pays nothing.
- A fund's trades have just the prices that it was allocated, once each and from low to high, and each has exactly its shares at that price.

The claims are in src/, beside the code. The lemmas behind them are mostly in src/proofs/.

**Only tested:**
- The old module shares in proportion to the orders, and deals in rotation.
- The funds in the middle are evened out too. Small blocks are compared with a model that tries every exchange.
- The report and the tables have every row, with the right name and figure in each place. That includes each fund's sum to pay.
- Reading the files, merging the trades and laying out the output don't crash.
- Which files and options are refused as wrong in themselves, and each refusal's message and exit code.
- No row is lost inside another row's cell. That's tried with ditto marks in up to six columns of notes.
- The proved rule for a minimum gives the same bills as raising the funds to it round by round, as "Bills and booking" describes.
- A run with good files, good options and a right deal always goes on to print its report or table.
- A failure in Python, even a crash, ends with exit code 4.
- How the time grows with the number of funds, by test/time_many_funds.py, and that listing them by size isn't much slower than mixing them, by test/time_listing_drawn_sizes.py and test/time_listing_even_steps.py.
- Funds that are tied at an end of the spread move together, where that narrows it. test/spreads.py limits the total of the spreads of 400 blocks.

test/audit.py runs the built program on about 190 blocks, of up to 100 funds and 20,000 fills, and up to the largest cost. For each one, it works out the quantities and the rotation for itself, checks every figure in the printed report, and looks for an exchange that would still narrow the spread. It also bills each block on a scale of its own, and checks the Bills section and both tables. test/audit_minimum.py checks the table of bills with a minimum, on about 30 blocks of up to 1,000 funds, and up to the most shares and a minimum of a billion.
