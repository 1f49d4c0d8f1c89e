# Notes

## Rules that must always hold
Comments in the code and the scripts cite these by number.

1. Each fund receives exactly the quantity that the old module settled, in whole lots, and never more than it ordered.
2. Every fill is used up exactly: no share is left over, and none is handed out twice.
3. The funds together pay what the fills cost, to the yen.
4. The gap between the best and the worst average price is never wider than the rotation's.
5. The search doesn't stop while an exchange of one lot for one, or two for two, between two funds would narrow the gap.
6. No fund or fill is counted twice because its name was written in two widths. A free-standing voicing mark isn't a matter of width.
7. No row with one of the names of totals, which README.md lists, is ever given shares, or counted as shares bought.
8. Fills whose `side` or `code` differ are never shared out together.
9. No file that stops in mid-line is used without a warning.
10. No row is ever lost inside another row's cell.
11. The funds' amounts, commissions and taxes each add up to exactly the block's, and each is less than a yen from that fund's exact part.
12. A fund that receives shares is never billed less commission than the minimum, and one that receives nothing pays nothing.
13. The trades give each fund exactly the shares that the report allocates to it, at the same prices.

## Other rules

### Reading the files
- Columns are found by name, in lower case. Other columns are ignored, though no two may have the same name.
- ASCII spaces and tabs around a cell are dropped. A full-width space beside a number is refused, and so is a space outside a cell's quotes.
- A lone CR in a cell counts as a line break.
- An order or a fill is a positive whole number of lots, and a price is in yen, is more than 0 and has at most four decimal places. A block may cost up to about 922 trillion yen.
- A blank name is refused. In comparing names, spaces at either end and invisible or control characters don't count, and nor do the forms that Unicode's NFKC makes equal, such as ㈱ and (株). Voicing marks do count, and so does a space inside a name, of either width.
- An empty file is always refused, with no warning about its last line.

### Which mistake is reported
- The orders are checked first, then the fills, the block as a whole and the scale, which is checked even for `--csv trades`. The old module's deal comes next, and then the minimum, before the search begins.
- The warning about a last line comes as the file is read, so it comes before a refusal that the cut may explain.
- A row that stray quotes may have hidden is reported ahead of the file's other mistakes, unless the CSV is malformed at or before that row.
- A fill's other mistakes come before its `side`, and that before its `code`. So a row of totals with no side is refused as a total.

### Sharing out
- Each fund's quantity is its share of the filled lots, in proportion to the orders and rounded down. The lots left over go to the largest remainders, with a tie going to the fund that's listed first.
- Only the gap is limited, so the worst average may rise. Averages of 500 and 506 in the rotation can become 508 and 503.3333.
- An exchange that leaves the spread as it is may also be made, if it brings its two funds' averages closer.
- Once no exchange helps, the funds that are tied at the best or the worst average each try an exchange of one lot. Those are kept only if together they narrow the spread.
- The same orders, fills and lot size always give the same allocation, whatever the other options are.

### Printing
- A fund whose share comes to no lots is listed in the report with no average, and doesn't count in the spread.
- Prices and costs are shown exactly, except in the bills. Averages and spreads are each rounded to four places, so a spread may differ by 0.0001 from the difference of the averages that are shown.
- Names are printed as they were written. In the tables for booking, a name is quoted only if it holds a comma, a quote or a line break.
