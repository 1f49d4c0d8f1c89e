# Reviews

## 2027-01-07, at 66e1180
**No bug found.**

### What I tried
- 3,000 random small blocks, against a separate model in exact fractions: the quantities, the fills, any exchange that was left, and every figure in the bills. Tiers were within two yen of the amount, and minimums were at and beside both the highest that can be met and the smallest fund's part. All agreed, including 561 refusals.
- 12,000 blocks that mix single lots with up to 100 million, for a crash or a slow search. None took over 0.2 s. Also the most shares and the highest cost, with a minimum of a billion and a tax of 100%.
- Odd numbers in the files and the options, odd names, repeated columns, other encodings, and files that were empty, swapped, doubled or cut short.
- Links, pipes, the tables fed back in, a full disk, closed streams, and a stray rotation.py on Python's path.
- Large blocks, of up to 500 funds, or a million fills.

### Known gaps, for the owner to decide
README.md or NOTES.md names each of these, so none counts as a bug. The first four exit with 0 and give no warning.

1. **A file that's cut short is billed as it stands.** With the last price in example/fills.csv cut from `2514.5` to `251`, the funds' amounts come to 3,079,100, not 3,758,150. With example/fees.csv cut after `1000000,0.9,25`, the commission is 33,848, not 36,323. Should a last line with no line ending get a warning?
2. **A total under another name gets shares.** With orders of 800, 400 and 300, and the example's fills, a last row of `合計:,1500` takes 700 of the 1,500 shares and is billed 1,772,346 yen. So does `【合計】`, `合計（3件）`, `Total:` or `Sub-total`.
3. **A fund that's repeated in a near spelling gets a second share.** That happens for `ﾌｧﾝﾄﾞ` and `ファント゛`, which the owner has settled. It also does for `Topix Core` with one space and with two, and for `グロース` and `ｸﾞﾛ-ｽ` with a hyphen.
4. **The tables pass on any name.** A fund called `=1+1` goes out as it is, and a spreadsheet would run it. A terminal's escape codes go out too. That matters only if outsiders choose the names.
5. **The spread can stay wider than it has to.** Take orders of 300, 100, 100 and 300, and fills of 200 at 504, 200 at 508 and 400 at 519. The two small funds end at 519 and the others at 510.3333, a spread of 8.6667. Giving the small funds the lots at 508 would make it 6. Of 1,200 tiny blocks, 11 missed their narrowest spread.
6. **One fund can pay much more for a slightly narrower spread.** Take orders of 300, 100 and 200, and fills of 300 at 503, 200 at 517 and 100 at 519. The spread falls from 10 to 8.6667, and the second fund's average goes from 503 to 517. The worst in the rotation was 513. NOTES.md allows this.
7. **A minimum that can't be met stops all billing.** On the example, `--minimum 12108` exits with 2. A small block for many funds is both the likeliest to need the minimum and the likeliest to be refused. This is NOTES.md's open question.
8. **Hundreds of funds can take longer than README.md suggests.** It says that 500 funds with 20,000 fills at half-yen ticks take several seconds. With steadily rising prices, they took 9 s over a range of 10 yen, and 41 s over 50 yen.

### What's called proved
In a copy, I made three slips in src/main.stet: dropping `--minimum` and `--tax` before the run, ignoring `--fees` for the report, and exiting with 0 before printing the trades. `stet prove` still passed. So the step from the command line to the proved code is only tested. The tests do fail on that copy, and README.md now names the gap.

## 2027-01-07, at 4722713
**One bug found,** in the time that a run takes. I saw no wrong figure for files that were read as they were meant.

### Bug: orders that are listed by size take minutes, where the same orders in another order take seconds
The input is 1,000 funds, which order from 100 to 100,000 shares, and 20 fills at half-yen ticks. sorted.csv and mixed.csv have the same rows.

    awk 'BEGIN { print "fund,shares"; for (i = 1; i <= 1000; i++) print "A" i "," 100 * i }' > sorted.csv
    awk 'BEGIN { print "fund,shares"; for (j = 0; j < 1000; j++) { i = j * 377 % 1000 + 1; print "A" i "," 100 * i } }' > mixed.csv
    awk 'BEGIN { print "fill,shares,price"; for (j = 0; j < 20; j++) print "F" j ",2502500," 500 + j / 2 }' > fills.csv
    tmp/main sorted.csv fills.csv
    tmp/main mixed.csv fills.csv

**The right answer** is a report in seconds for both. Sorting by size is an ordinary way to list orders, and the program itself reaches the same spread in seconds from mixed.csv. README.md puts the time down to the numbers of funds and prices, and says that 500 funds with 20,000 fills take several seconds.

**The program** took **156 s** for sorted.csv and **3.9 s** for mixed.csv, on an idle machine. Both exited with 0, and ended with a spread of 0.2505.

It isn't peculiar to that pattern, and it's a different case from gap 8 above:

| Funds | Fills | Listed by size | Mixed |
|-|-|-|-|
| 1,000 random orders of 1,000 to 100,000 shares, largest first | 21, from 500 to 510 | 176 s | 34 s |
| The 1,000 above | 2, at 500 and 501 | 41 s | 3 s |
| 500, of 200, 400 and so on up to 100,000 shares | 20,000 of 1,200 shares, rising from 500 to 510 by half-yen ticks | 41 s | 9 s |

With five fills, 250, 500 and 1,000 funds in order of size took 1.8, 14 and 107 s, so twice the funds took about eight times as long. Those runs, and the table's first two rows, shared the machine with one other run.

### What I tried
- The time for about 1,100 blocks of 3 to 1,000 funds: equal, graded, skewed and with one giant, listed upward, downward and mixed, with prices that wander, climb, fall or jump.
- About 45 shapes of CSV: line endings, byte-order marks, a spreadsheet's empty rows and columns, short and long rows, stray quotes, cells of several lines, and headers that nearly match. Also options that are repeated, shortened or empty. A repeated option takes its last value.
- The program moved, renamed, linked, and in folders with odd names; an empty environment, a Shift JIS locale and file name, and Python's own variables; and 40 runs at once. Each gave the example's report, except that a program without its .foreign folder says so and exits with 2.
- Python killed during the deal (exit code 4, no output) and after it (the whole report). The program interrupted during the search (no output, and no process left). A reader that waits 40 s on a non-blocking pipe (the whole report).

### More gaps, for the owner to decide
Each follows from NOTES.md's rule that other columns are ignored, so none counts as a bug. All exit with 0 and give no warning.

9. **Sales, or another stock's fills, are shared out as part of the block.** Under `fill,side,code,shares,price`, take the rows `F1,BUY,7203,500,2500` and `F2,SELL,6758,500,13000`. The example's funds get both as purchases, at averages of 8,800, 6,000 and 7,750. That matters if the fills come from an export of the whole day's trades.
10. **Ditto marks in a note can hide a fund.** Under `fund,shares,note`, take the rows `A,1000,"` and `B,600,"` and `C,1000,`. By CSV's rules, B's row is part of A's note. With the example's fills, A gets 800 shares and C 700, and B's 300 go to them. A spreadsheet would quote the marks, so this takes a file that's written by hand.
11. **A price with a comma can spill into an unused column.** Under `fill,shares,price,note`, the row `F1,500,2,500` is read as 500 shares at 2 yen. That takes a row that also leaves off its last cell. Otherwise it's refused.
