# share-out
A brokerage buys shares for several client funds in one large order, called a block, and the order fills in pieces at different prices. This command shares those fills among the funds so that their average prices nearly match. It can also bill each fund for its commission and tax.

The brokerage's old Python module, legacy/rotation.py, settles each fund's quantity and deals out the lots in rotation. That leaves the small funds with the early prices and the large ones with the late. This command keeps the quantities, and exchanges one or two lots at a time between funds until no such exchange would narrow the spread, which is the gap between the best average price and the worst. That isn't always the narrowest spread that any allocation could have.

## Sharing out a block
You need two files. example/orders.csv says what each fund ordered:

    fund,shares
    年金ファンド,1000
    Topix Core,600
    Small Cap,400

example/fills.csv lists what was bought, in the order in which it was bought, with prices in yen:

    fill,shares,price
    F1,500,2500
    F2,400,2503.5
    F3,300,2508
    F4,300,2514.5

Build the program, which needs Python 3.11 or later and a C compiler, and give it the two files:

    stet build
    tmp/main example/orders.csv example/fills.csv

It prints this report:

    Funds
    Fund          Ordered  Received       Cost  Average in rotation  Average now
    年金ファンド    1,000       800  2,004,400           2,507.8750   2,505.5000
    Topix Core        600       400  1,002,150           2,502.8750   2,505.3750
    Small Cap         400       300    751,600           2,502.3333   2,505.3333

    Spread of average prices
    In rotation  5.5417
    Now          0.1667

    Allocations
    Fund          Fill  Shares    Price     Cost
    年金ファンド  F1       300  2,500.0  750,000
    年金ファンド  F2       200  2,503.5  500,700
    年金ファンド  F3       100  2,508.0  250,800
    年金ファンド  F4       200  2,514.5  502,900
    Topix Core    F1       100  2,500.0  250,000
    Topix Core    F2       200  2,503.5  500,700
    Topix Core    F4       100  2,514.5  251,450
    Small Cap     F1       100  2,500.0  250,000
    Small Cap     F3       200  2,508.0  501,600

    Reconciliation
    Fill     Price  Filled  Allocated  Cost filled  Cost allocated  Difference
    F1     2,500.0     500        500    1,250,000       1,250,000           0
    F2     2,503.5     400        400    1,001,400       1,001,400           0
    F3     2,508.0     300        300      752,400         752,400           0
    F4     2,514.5     300        300      754,350         754,350           0
    Total            1,500      1,500    3,758,150       3,758,150           0

Only 1,500 of the 2,000 shares were bought, so each fund receives less than it ordered. The rotation would have left the averages about 5.54 yen apart, and they're now about 0.17 yen apart. The allocations say which fund gets which shares, and the reconciliation shows that every fill is used up.

A lot is 100 shares, unless you give another size, as in `--lot 10`. If you move the program, keep the folder main.foreign beside it.

## Billing the funds
To bill the funds, you also need a commission scale, such as example/fees.csv:

    over,percent,plus
    0,1.15,0
    1000000,0.9,2500
    5000000,0.7,12500

Name it with `--fees`:

    tmp/main example/orders.csv example/fills.csv --fees example/fees.csv

The report then ends with the bills:

    Bills
    Fund          Shares     Amount  Commission    Tax     To pay
    年金ファンド     800  2,004,400      19,372  1,937  2,025,709
    Topix Core       400  1,002,150       9,686    969  1,012,805
    Small Cap        300    751,600       7,265    726    759,591
    Total          1,500  3,758,150      36,323  3,632  3,798,105

The block is billed as one trade, and each figure is rounded down to the yen before it's used. The amount is what the fills cost. The commission is `percent` of the whole amount and `plus` besides, by the last row whose `over` is less than the amount, or else the first. The consumption tax is 10% of the commission, unless you give another rate, as in `--tax 8`.

A fund's amount goes by its own cost, its commission by its shares, and its tax by its whole-yen commission. Each is rounded down, and the yen left over go to the largest remainders, with a tie to the fund that's listed first.

`--minimum YEN` sets the least commission for a fund that receives shares. It's whole yen before tax, from 0 to a billion, and is 0 by default. Both it and `--tax` need `--fees`. A fund whose exact part is below the minimum pays the minimum, and the others share the rest by their shares. If that takes another below it, that one pays the minimum too, and so on. The parts are then rounded as above. With `--minimum 8000`, these three funds pay 18,882, 9,441 and 8,000, and with 9500 they pay 17,323, 9,500 and 9,500.

The minimum never changes the block's commission. If that's too small to give every fund that receives shares the minimum, nothing is billed, and the message gives the highest minimum that would do, which here is 12107. `--csv trades` has no bills, so it's printed all the same.

## Tables for booking
`--csv` prints one table in place of the report.
- `--csv bills` has the columns `fund,shares,amount,commission,tax,to_pay`, and needs `--fees`.
- `--csv trades` has `fund,price,shares`, with a row for each price at which a fund receives shares, from low to high.

Neither has a row of totals, or one for a fund that receives nothing. They're meant for a program to read, and names are exactly as they were read, so a spreadsheet would take a name that starts with `=` for a formula.

## What the files may hold
All three files are CSV in UTF-8, with a header row that names the columns as in the examples. A file in Shift JIS has to be converted first.

**The scale** needs at least one row. `over` is whole yen, starts at 0 and rises from row to row. `plus` is whole yen, from 0 to a billion. `percent` is from 0 to 100, with at most four decimal places, and so is `--tax`.

**A block is one trade.** If the fills have a column called `side`, or one called `code`, every row must have the same value in it as the first, so that a sale or another stock isn't shared out as part of the block. Values are compared as names are, and a blank is a value too. In the orders, those columns are ignored.

**Each name is listed once.** A fund or a fill that's listed twice is refused, even in another case or width, as with `年金ファンド` and `年金ﾌｧﾝﾄﾞ`. So is a row of totals, which is any row whose whole name is one of these, in any case or width, and with or without spaces:

> Total, Totals, Subtotal, Grand total, Sum, 計, 合計, 小計, 総計, 総合計, 集計

A name that only contains one, like `Total Return`, is accepted.

**No row may be hidden.** Two stray quotes, such as ditto marks in a column of notes, make one cell of the rows between them. So a cell that holds both a comma and a line break is refused, in any column of the orders, the fills or the scale, and in the header too. So is a row that has a cell of just a line break, if two of its lines each have the commas of a whole row.

**Every line should have an ending.** If the last line of the orders, the fills or the scale has no line ending, a warning on standard error says that the file may be cut short. Good files can lack one too, so the output and the exit code are the same.

## What isn't noticed
These give wrong figures, with no warning:
- A file of only sales, which is shared out as purchases.
- A side or a stock under another header, such as `Side` or `銘柄`.
- A row of totals under a name that isn't listed above, which is taken for a fund or a fill.
- A row that's repeated in a near spelling, which gets a second share. For instance, `ファント゛`, with a free-standing voicing mark, isn't taken for `ファンド` or `ﾌｧﾝﾄﾞ`.
- A file that's cut at a line's end.
- A price of `2,500` without quotes, if it spills into an unused column that the row leaves off. It's read as 2 yen.
- A ditto mark that ends the header, above a row that starts with one. That row is read as more headings, if all the later lines pair up in the same way.

## Exit codes
| Code | Meaning |
|-|-|
| 0 | The whole report or table was written. |
| 1 | There's a mistake in a file. |
| 2 | An option is wrong, a minimum can't be met, or a file can't be read. |
| 3 | The report or table couldn't be written. |
| 4 | The old module failed, or dealt wrongly. |

## How long it takes
The times are about the same whether the orders are listed upward, downward or mixed. The prices here are at half-yen ticks, except in the last row.

| Funds | Fills | Time |
|-|-|-|
| 1,000, of 100 to 100,000 shares | 20, from 500 to 509.5 | 5 s |
| 500, of 200 to 100,000 shares | 20,000, rising over 10 yen | 5 s |
| The same 500 | 20,000, rising over 50 yen | 8 s |
| 100, of very different sizes | 20,000, at wandering prices | 1 s |
| 500 of those | The same | 10 s |
| 2,000 of those | The same | 2 minutes, and 1 GB of memory |
| 100 | 2,000, each at a price of its own | 1 to 50 s |

The search goes over every pair of funds, and over them again until nothing helps, so the time grows at least with the square of their number. It also grows with the square of the number of different prices. No block is refused or cut short for the time that it would take.

## What's proved
The proofs cover the work between reading and printing. It's only tested that your files and options, including `--fees`, `--tax` and `--minimum`, reach that work as you gave them, and that its figures are laid out correctly.

Nothing is proved about the old Python module, so its deal is checked on every run. Each fund has to get the quantity that the module settled, and no more than it ordered, and every fill has to be used up exactly.

These things are proved, in the order in which a run does the work.
- **Files.** Reading a file puts a line on standard error just when the file stops in mid-line. In files that are accepted, no order or fill is named like a total or has the same name as another, and all the fills have the same `side` and `code`. A scale's `over` starts at 0 and rises.
- **The block.** The orders and fills that were read are accepted as a block unless there are no fills, more was filled than ordered, or the shares or the cost are too large to count.
- **The deal.** The old module is asked once, and is given this block's own orders and fills, in order. The check of its deal passes just the deals that meet the rules above, and can't crash.
- **The search.** It starts from the module's deal, and it ends without a crash or an overflow, even on the costliest block. That doesn't limit its time or its memory. When it ends, no exchange of one lot for one, or two for two, between any two funds would narrow the spread.
- **The allocation.** Each fund receives exactly its settled quantity, in whole lots, and every fill is used up exactly. Each fund's cost is that of the lots it receives, and the funds' costs add up to exactly the fills' cost.
- **The spreads.** Both are the true gaps between the best and worst averages, and the new one is never wider than the rotation's. They're compared exactly. Averages and spreads are only rounded for the report, and a half goes up.
- **The block's bill.** Its amount, commission and tax follow the rules in "Billing the funds". Working out the bills doesn't crash or overflow, for any block and scale, and any minimum that isn't refused.
- **The funds' bills.** Their amounts, commissions and taxes each add up to exactly the block's. Each is less than a yen from the fund's exact part, and the spare yen go to the largest remainders, with a tie to the first listed. No figure is negative, and a fund that receives nothing pays nothing.
- **The commission.** No fund that receives shares is billed less than the minimum. Before rounding, each of those funds pays the same commission per share, or the minimum if that's more. With a minimum of 0, it goes by shares alone. Apart from rounding, a minimum never raises the commission of a fund that pays more than the minimum.
- **A minimum that's too high.** It's refused just when there are bills to print, and the block's commission can't cover it for every fund that receives shares.
- **The trades.** A fund's trades have just the prices that it was allocated, once each and from low to high, and each has exactly its shares at that price.
- **The output.** The report, the bills and the tables are made from the search's result, and at most one report or table is printed. Once a run has begun to read the files, it only exits with 0 if all of that output was written.

The claims are in src/, beside the code. The lemmas behind them are mostly in src/proofs/. `stet prove` proves them all.

## What's only tested
- The right names count as totals or as the same, and so do the right sides and codes. The columns `side` and `code` are found if they're there.
- No row is lost inside another row's cell. That's tried with ditto marks in up to six columns of notes.
- The files and options that are wrong in themselves are refused. Each refusal has the right message and exit code, and the warning has the right wording.
- The old module shares in proportion to the orders, and deals in rotation. A failure in Python, even a crash, ends with exit code 4.
- The funds in the middle are evened out too. Small blocks are compared with a model that tries every exchange.
- Funds that are tied for the best or the worst average move together, where that narrows the spread.
- The proved rule for a minimum gives the same bills as raising the funds to it round by round, as "Billing the funds" describes.
- The report and the tables have every row, with the right name and figure in each place. That includes each fund's sum to pay.
- Reading the files, merging the trades and laying out the output don't crash.
- A run with good files, good options and a right deal always goes on to print its report or table.
- The time grows more slowly than the cube of the number of funds, and listing them by size isn't much slower than mixing them.

`stet test` runs the tests of each module, which are beside it in src/, and those of the whole command, in src/main.tests and src/end_to_end/. With `--scripts`, it also tries the built program with the scripts in test/, which share the code in test/helpers/.

| Script | What it checks |
|-|-|
| run.sh | The example gives the report that's shown above. |
| audit.py | On about 190 blocks, of up to 100 funds and 20,000 fills and up to the largest cost, every figure in the report, the bills and both tables agrees with the script's own working, and no exchange is left that would narrow the spread. |
| audit_minimum.py | The table of bills is right with a minimum, on about 30 blocks of up to 1,000 funds, and up to the most shares and a minimum of a billion. |
| spreads.py | The spreads of 400 blocks add up to no more than a fixed limit. |
| time_many_funds.py | Eight times the funds take less than 180 times as long, and 5,000 equal funds take less than a minute. |
| time_listing_drawn_sizes.py | With 300 funds of random sizes, listing the orders by size takes less than three times as long as mixing them. |
| time_listing_even_steps.py | The same holds for the first two blocks in the table of times. |
