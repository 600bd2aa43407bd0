# Reviews

## 2027-01-08, of commit 83fa2d0

One bug was found, of one shilling. No wrong band, lost move or panic was.

### What was tried
- 10,000 generated plans against a separate model that tries every amount in turn. They had two-sided
  targets, zero and negative denominators, ceilings, deductions, a surplus heading and `round_to`.
  Amounts, entries, tables and goals all agreed. The model placed odd shillings as the program does,
  so those were tried by hand.
- Totals with a byte order mark, other separators and line ends, quotes, odd amounts, rows pasted
  twice, and a file cut short. JSON with repeated or misspelled keys, and names with control codes.
- `round_to` at and past each limit, in `find`, in a plan, and from a program that adds the library.
- Overall searches in the released build: 0.4 s for 44 measures on 1,000 headings, and 13 s for 400
  measures on 100.

### Bug: a journal entry may not add up to the amount that the report names
In example/, save this as recover.json:

    {"name": "Recover loans", "debit": {"Cash": 70, "Savings": 30},
     "credit": {"Overdue loans": 95, "Loan income": 5}}

`find policy.json totals.csv recover.json --measure "Cash to savings" --band Fair` prints:

    It takes UGX 8,053,692 to bring Cash to savings to Fair.

    Journal entry      Debit     Credit
    Cash           5,637,584
    Savings        2,416,107
    Overdue loans             7,651,007
    Loan income                 402,684

**Right answer:** each side's percentages come to 100, so each side should come to the amount that's
named. NOTES.md says that some line gets the odd shilling.

**What it did:** each side comes to 8,053,691, with no warning. The entry balances, but the treasurer
reads out one sum and posts another. Of 156 amounts found for such splits, 38 had an entry that was a
shilling short.

An entry can also be a shilling over, and so pass `at_most`. With the same figures and this remedy,
`trial --amount 1000001` posts 1,000,002 on each side:

    {"name": "x", "debit": {"Borrowing": 90, "Interest paid": 10},
     "credit": {"Cash": 50, "Shares": 50}, "at_most": 1000001}

### For the owner to decide
Each of these follows the written rules, and could still hurt.

1. **Should a deduction be limited by the asset that it's set against?** In test/marked/, a trial of
   provide.json at 90,000,000 leaves an allowance of 92,000,000 on loans of 80,000,000, and shows
   Reserves to assets as "Weak -> Strong (helped)". Likewise, equipment can be sold at its full cost
   while its depreciation stays on the books under a heading of its own.
2. **Should `find` warn of an amount that leaves the cooperative insolvent?** With those files,
   `--band Fair` says to provide 30,000,000. That shrinks the assets enough to lift the overall band,
   and takes `Total equity` from 30,000,000 to zero. Only Return on assets is shown as harmed.
3. **Should an account that's retyped in another case count as listed twice?** Adding the rows of
   example/totals.csv again, with the accounts' names in capitals, doubles every figure, and the report
   says that they balance. An exact repeat is refused.
4. **The two open questions in NOTES.md.** If the next multiple of `round_to` isn't available, or would
   miss the goal, the meeting gets an unrounded sum. Both cases print their reason, as described.

Three more were tried, which the owner has already settled. A remedy can lift the overall band by
making a poor ratio undefined. Debiting income can move 15,000,000 to reserves when the surplus is
5,000,000. A step whose goal is out of reach takes all that's available, such as all the equipment.
