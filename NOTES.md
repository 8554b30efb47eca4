# Notes

## Open questions about the spec
1. **What is "losing rebate"?** It's read as the shares recalled times the loan's rebate rate, so
   low rates are recalled first. On many desks the lender *pays* the rebate, and would recall the
   highest rates first. Such a desk has to put what it earns on each loan in the rate column.
2. **Can a rate be negative?** Taken literally, the spec would then recall that loan in full for
   any sale at all, since every share lowers the loss. So a book with a negative rate is refused.
3. **What's recalled when the sale can't be covered?** Everything that isn't excluded, which leaves
   the least uncovered. The trader can still decline to write the notices.
4. **What is the shortfall?** The sale, less any shares on hand that the trader types with it.

## Rules that must always hold
1. No loan is recalled for more than its open quantity, even over several sales.
2. Each recall is a whole number of lots, unless it takes the loan's entire remainder.
3. A borrower whom I excluded isn't disturbed.
4. If the other loans can cover my shortfall, the recalls cover it. If they can't, I'm told exactly
   how many shares are uncovered.
5. No other valid set of recalls that covers my shortfall loses less rebate.
6. No borrower is asked for shares that the sale could do without.
7. No notice is written until I've said yes, and the notices are the recalls that I was shown.
