Plan: More cash

Step 1: Sell shares
No amount up to the UGX 30,000,000 available brings Cash to savings to Strong.
This is what all of it would do.

Journal entry       Debit      Credit
Cash           30,000,000
Shares                     30,000,000

Measure             Before   After  Band
Reserves to assets   8.75%   8.25%  still Weak
Cash to savings     13.13%  22.50%  Weak -> Fair (helped)
Loans overdue        4.46%   4.46%  still Strong
Loans to assets     78.00%  73.58%  still Strong
Return on assets     2.15%   2.03%  still Fair
Dividend rate       13.44%  10.16%  Strong -> Fair (harmed)

Overall band: still Weak
The measures average Fair.
Reserves to assets is critical and does not reach Fair, so the overall band is at most Weak.

The whole plan

Journal entry       Debit      Credit
Cash           30,000,000
Shares                     30,000,000

Measure             Before   After  Band
Reserves to assets   8.75%   8.25%  still Weak
Cash to savings     13.13%  22.50%  Weak -> Fair (helped)
Loans overdue        4.46%   4.46%  still Strong
Loans to assets     78.00%  73.58%  still Strong
Return on assets     2.15%   2.03%  still Fair
Dividend rate       13.44%  10.16%  Strong -> Fair (harmed)

Overall band: still Weak
The measures average Fair.
Reserves to assets is critical and does not reach Fair, so the overall band is at most Weak.

Step 1's goal, Cash to savings at Strong, is not met.
