# Reviews

## 2027-01-08, of commit 83fa2d0

One bug was found, of one shilling. No wrong band, lost move or panic was.

### What was tried
- 10,000 generated plans against a separate model that tries every amount in turn. They had two-sided
  targets, zero and negative denominators, ceilings, deductions, a surplus heading and `round_to`.
  Amounts, entries, tables and goals all agreed. The model placed odd shillings as the program does,
  so those were tried by hand.
- Totals with a byte order mark, other separators and line ends, quotes, odd amounts, rows pasted
  twice, and a file cut short. JSON with repeated or misspelled keys, and names with control codes.
- `round_to` at and past each limit, in `find`, in a plan, and from a program that adds the library.
- Overall searches in the released build: 0.4 s for 44 measures on 1,000 headings, and 13 s for 400
  measures on 100.

### Bug: a journal entry may not add up to the amount that the report names
In example/, save this as recover.json:

    {"name": "Recover loans", "debit": {"Cash": 70, "Savings": 30},
     "credit": {"Overdue loans": 95, "Loan income": 5}}

`find policy.json totals.csv recover.json --measure "Cash to savings" --band Fair` prints:

    It takes UGX 8,053,692 to bring Cash to savings to Fair.

    Journal entry      Debit     Credit
    Cash           5,637,584
    Savings        2,416,107
    Overdue loans             7,651,007
    Loan income                 402,684

**Right answer:** each side's percentages come to 100, so each side should come to the amount that's
named. NOTES.md says that some line gets the odd shilling.

**What it did:** each side comes to 8,053,691, with no warning. The entry balances, but the treasurer
reads out one sum and posts another. Of 156 amounts found for such splits, 38 had an entry that was a
shilling short.

An entry can also be a shilling over, and so pass `at_most`. With the same figures and this remedy,
`trial --amount 1000001` posts 1,000,002 on each side:

    {"name": "x", "debit": {"Borrowing": 90, "Interest paid": 10},
     "credit": {"Cash": 50, "Shares": 50}, "at_most": 1000001}

### For the owner to decide
Each of these follows the written rules, and could still hurt.

1. **Should a deduction be limited by the asset that it's set against?** In test/marked/, a trial of
   provide.json at 90,000,000 leaves an allowance of 92,000,000 on loans of 80,000,000, and shows
   Reserves to assets as "Weak -> Strong (helped)". Likewise, equipment can be sold at its full cost
   while its depreciation stays on the books under a heading of its own.
2. **Should `find` warn of an amount that leaves the cooperative insolvent?** With those files,
   `--band Fair` says to provide 30,000,000. That shrinks the assets enough to lift the overall band,
   and takes `Total equity` from 30,000,000 to zero. Only Return on assets is shown as harmed.
3. **Should an account that's retyped in another case count as listed twice?** Adding the rows of
   example/totals.csv again, with the accounts' names in capitals, doubles every figure, and the report
   says that they balance. An exact repeat is refused.
4. **The two open questions in NOTES.md.** If the next multiple of `round_to` isn't available, or would
   miss the goal, the meeting gets an unrounded sum. Both cases print their reason, as described.

Three more were tried, which the owner has already settled. A remedy can lift the overall band by
making a poor ratio undefined. Debiting income can move 15,000,000 to reserves when the surplus is
5,000,000. A step whose goal is out of reach takes all that's available, such as all the equipment.

## 2027-01-08, a second review, of commit 51022b0

No new bug was found. The entry that's a shilling off, above, is still there.

### What was tried
- 20,000 generated cooperatives, with amounts up to the largest and sums beyond it, against a separate
  model in exact fractions. The reports of `grade` and `find` agreed, down to the percentages, their
  < and > marks, and the reasons. The sections, targets and columns were shuffled, and cells held
  other separators, quotes and line breaks. That an amount is the least was only sampled.
- 22,000 searches on the example figures, with seven everyday remedies at every split and four values
  of `round_to`. No next multiple missed its goal, but see 3 below.
- The command's arguments: missing, empty and repeated options, odd amounts, links, pipes, folders
  and odd file names.
- Targets with exponents, extra places or quotes, weights past their limits, and mistakes in a plan's
  second step. Each was read exactly or refused, and no message named the wrong step.
- A program that builds its policy, remedies and plans by hand. Faulty plans were refused, and three
  ways of making Books that don't balance didn't compile.
- Long plans, in the build that `stet build` makes. 40,000 given amounts took 0.8 s. Ten overall goals
  on 44 measures took 1.6 s with 5 bands, and 15 s with 20.

### For the owner to decide
Each of these follows the written rules, and could still hurt. They use the files in example/.

1. **Should a remedy be refused if neither a side nor a line of it comes to 100%?** With 10 typed for
   each 100 in retain-surplus.json, `find --band Fair` says "It takes UGX 62,500,000", above an entry of
   6,250,000. `round_to` and `at_most` go by the sum that's named, too. Debiting Cash 80 and crediting
   Equipment 80, in millions, for Cash to savings at Fair, is "rounded up" to 8,000,000 and posts 6,400,000.
2. **Should a critical rule that can never be passed be refused?** Take the Strong and Fair targets out
   of Reserves to assets, which still needs Fair. The policy is accepted, and reserves of 23.96% hold
   the overall band at Weak. plan.json then retains the whole dividend, for a goal that no figures
   could meet. Nothing says that the target is missing.
3. **Should a later multiple be tried when only an odd shilling makes the next one miss?** NOTES.md's
   second open question can arise with no far side to the target. List Reserves before Shares in the
   policy, add 4 shillings each to Cash and Shares, and find Reserves to assets at Fair with this:

       {"name": "New members", "debit": {"Cash": 100},
        "credit": {"Shares": 80, "Reserves": 20}, "round_to": 100000}

   It takes 62,499,996, and "That is not rounded, since UGX 62,500,000 would not bring" it there. That's
   true, but 62,600,000 would do, and is the answer when Shares is listed first. It should be rare.
4. **Should an option that's given twice be refused?** `find` with `--measure "Return on assets"
   --measure "Cash to savings" --band Fair` drops the first without a word. With sell-equipment.json,
   its answer takes Return on assets from Fair to Weak. The table does show that.
