# Notes

## Open questions
- **How does the old module settle the quantities?** SPEC.md doesn't say. Here it shares the filled lots in proportion to the orders. Each fund gets its share rounded down, and the lots left over go to the largest remainders, with a tie going to the fund that's listed first.
- **May one fund end up further out than any was in the rotation?** SPEC.md limits only the gap. So an exchange may raise the worst average a little, if it raises the best by at least as much.
- **What happens to a fraction of a yen?** A lot can cost one, as 10 shares at ¥999.95 do. Nothing is rounded here, so the costs match exactly, and rounding each fund's bill is left to settlement.

## Rules that must always hold
1. Each fund receives exactly the quantity that the old module settled, in whole lots.
2. Every fill is used up exactly: no share is left over, and none is handed out twice.
3. The funds together pay what the fills cost, to the yen.
4. The gap between the best and the worst average price is never wider than the rotation's.
5. No fund receives more than it ordered.
6. The search doesn't stop while an exchange of one or two lots between two funds would narrow the gap.
