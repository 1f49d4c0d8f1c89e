# Notes

## Open questions
1. Is it right to refuse one kind of row whose cells each have only commas or only a line break? Under `a,b,fund,shares,c,d,e`, the lines `x,x,A,100,",","` and `",",B,200,x,x,"` read as one row, with B inside a cell that has no line break. The owner asked that such cells be accepted, and also for rule 15. So for now a row is refused if one of its cells is just a line break, and two of its lines each have the commas of a whole row.

## Rules that must always hold
1. Each fund receives exactly the quantity that the old module settled, in whole lots.
2. Every fill is used up exactly: no share is left over, and none is handed out twice.
3. The funds together pay what the fills cost, to the yen.
4. The gap between the best and the worst average price is never wider than the rotation's.
5. No fund receives more than it ordered.
6. The search doesn't stop while an exchange of one or two lots between two funds would narrow the gap.
7. No fund or fill is counted twice because its name was written in two widths. The owner has settled that a free-standing mark isn't a matter of width, so ト゛ is a different name from ド and ﾄﾞ.
8. No row with one of the names of totals, which README.md lists, is ever given shares, or counted as shares bought.
9. The funds' amounts, commissions and taxes each add up to exactly the block's, and each is less than a yen from that fund's exact part.
10. The trades give each fund exactly the shares that the report allocates to it, at the same prices.
11. No fund that receives shares is billed less commission than the minimum.
12. A fund that receives nothing pays nothing.
13. Fills whose `side` or `code` differ are never shared out together.
14. No file that stops in mid-line is used without a warning.
15. No row is ever lost inside another row's cell.

## Other rules
- The filled lots are shared in proportion to the orders. Each fund gets its share rounded down, and the lots left over go to the largest remainders, with a tie going to the fund that's listed first.
- Only the gap is limited, so the worst average may rise. Averages of 500 and 506 in the rotation can become 508 and 503.3333.
- An exchange is one lot for one, or two for two, between two funds.
- An exchange that leaves the spread as it is may also be made, if it brings its two funds' averages closer. So the funds in the middle are evened out too.
- Once no exchange helps, the funds that are tied at the best or the worst average each try an exchange of one lot. Those are kept only if together they narrow the spread.
- A fund whose share comes to no lots is listed with no average, and doesn't count in the spread.
- A block is refused if it has no fills, if more was filled than ordered, or if an order or a fill isn't a positive whole number of lots.
- A fund or a fill whose name is blank or repeated is refused. Case, spaces at either end, and invisible or control characters don't count, and nor do width and the other forms that Unicode's NFKC makes equal, such as ㈱ and (株). Voicing marks do count, and so does a space inside a name, of either width. Names are printed as they were written.
- If a fill's `side` and `code` both differ from the first fill's, the message names the side. A row's other mistakes come first, so a row of totals with no side is still refused as a total.
- Columns are found by name, in lower case, and other columns are ignored, though no two may have the same name. ASCII spaces and tabs around a cell are dropped. A full-width space beside a number is refused, and so is a space outside a cell's quotes. A file in Shift JIS has to be converted first.
- A cell that holds a comma and a line break is reported ahead of the file's other mistakes, unless the CSV is malformed at or before that row. A lone CR counts as a line break.
- The warning about a last line comes as the file is read, so it also comes before a refusal that the cut may explain. An empty file gets none, and is always refused.
- A price is in yen, is more than 0, and has at most four decimal places. A block may cost up to about 922 trillion yen, which is the most that can be counted exactly.
- No block is refused for the time that it would take, and the search doesn't stop early.
- Prices and costs are shown exactly, so a fraction of a yen isn't rounded, except in the bills. Averages and spreads are each rounded half up to four places, so a spread may differ by 0.0001 from the difference of the averages that are shown.
- The same files always give the same report.
- The block is billed as one trade, and each figure is rounded down to the yen before it's used. The amount is what the fills cost. The commission is `percent` of the whole amount and `plus` besides, by the last row of the scale whose `over` is less than the amount, or else the first. The tax is its percentage of the commission.
- A fund's exact part of the amount is its own cost. Its part of the commission goes by its shares, subject to the minimum, and of the tax by its whole-yen commission. It's billed each part rounded down, and the yen left over go one each to the largest remainders, with a tie going to the fund that's listed first.
- If a fund receives shares, and its exact part of the commission is below `--minimum`, the minimum becomes its exact part. The rest goes to the other funds by their shares, and so on until none is below. The minimum is whole yen before tax, from 0 to a billion, and is 0 by default. It needs `--fees`, even if it's 0.
- Any block that's accepted can be billed, on any scale, unless its commission is less than the minimum times the number of funds that receive shares. That's refused as a wrong `--minimum`, with exit code 2, after the deal and before the search. `--csv trades` has no bills, so it isn't refused.
- `--fees`, `--tax`, `--minimum` and `--csv` never change the allocation, and `--minimum` never changes the block's bill.
- A scale is refused unless it has a row, `over` starts at 0 and rises, `plus` is from 0 to a billion, and `percent` is from 0 to 100 with at most four places. It's checked whenever it's given, after the orders and fills and before the search.
- The tables for booking have no row for a fund that receives nothing, and no row of totals. A fund's trades are merged by price, and go from low to high. Names are exactly as they were read, and are quoted only if they hold a comma, a quote or a line break.
