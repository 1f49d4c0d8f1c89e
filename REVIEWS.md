# Reviews

## 2027-01-07, at 66e1180
**No bug found.**

### What I tried
- 3,000 random small blocks, against a separate model in exact fractions: the quantities, the fills, any exchange that was left, and every figure in the bills. Tiers were within two yen of the amount, and minimums were at and beside both the highest that can be met and the smallest fund's part. All agreed, including 561 refusals.
- 12,000 blocks that mix single lots with up to 100 million, for a crash or a slow search. None took over 0.2 s. Also the most shares and the highest cost, with a minimum of a billion and a tax of 100%.
- Odd numbers in the files and the options, odd names, repeated columns, other encodings, and files that were empty, swapped, doubled or cut short.
- Links, pipes, the tables fed back in, a full disk, closed streams, and a stray rotation.py on Python's path.
- Large blocks, of up to 500 funds, or a million fills.

### Known gaps, for the owner to decide
README.md or NOTES.md names each of these, so none counts as a bug. The first four exit with 0 and give no warning.

1. **A file that's cut short is billed as it stands.** With the last price in example/fills.csv cut from `2514.5` to `251`, the funds' amounts come to 3,079,100, not 3,758,150. With example/fees.csv cut after `1000000,0.9,25`, the commission is 33,848, not 36,323. Should a last line with no line ending get a warning?
2. **A total under another name gets shares.** With orders of 800, 400 and 300, and the example's fills, a last row of `合計:,1500` takes 700 of the 1,500 shares and is billed 1,772,346 yen. So does `【合計】`, `合計（3件）`, `Total:` or `Sub-total`.
3. **A fund that's repeated in a near spelling gets a second share.** That happens for `ﾌｧﾝﾄﾞ` and `ファント゛`, which the owner has settled. It also does for `Topix Core` with one space and with two, and for `グロース` and `ｸﾞﾛ-ｽ` with a hyphen.
4. **The tables pass on any name.** A fund called `=1+1` goes out as it is, and a spreadsheet would run it. A terminal's escape codes go out too. That matters only if outsiders choose the names.
5. **The spread can stay wider than it has to.** Take orders of 300, 100, 100 and 300, and fills of 200 at 504, 200 at 508 and 400 at 519. The two small funds end at 519 and the others at 510.3333, a spread of 8.6667. Giving the small funds the lots at 508 would make it 6. Of 1,200 tiny blocks, 11 missed their narrowest spread.
6. **One fund can pay much more for a slightly narrower spread.** Take orders of 300, 100 and 200, and fills of 300 at 503, 200 at 517 and 100 at 519. The spread falls from 10 to 8.6667, and the second fund's average goes from 503 to 517. The worst in the rotation was 513. NOTES.md allows this.
7. **A minimum that can't be met stops all billing.** On the example, `--minimum 12108` exits with 2. A small block for many funds is both the likeliest to need the minimum and the likeliest to be refused. This is NOTES.md's open question.
8. **Hundreds of funds can take longer than README.md suggests.** It says that 500 funds with 20,000 fills at half-yen ticks take several seconds. With steadily rising prices, they took 9 s over a range of 10 yen, and 41 s over 50 yen.

### What's called proved
In a copy, I made three slips in src/main.stet: dropping `--minimum` and `--tax` before the run, ignoring `--fees` for the report, and exiting with 0 before printing the trades. `stet prove` still passed. So the step from the command line to the proved code is only tested. The tests do fail on that copy, and README.md now names the gap.
