Plan: Borrow and lend

Step 1: Borrow from the federation
This is what UGX 100,000,000 would do.

Journal entry        Debit       Credit
Cash           100,000,000
Borrowing                   100,000,000

Measure             Before   After  Band
Reserves to assets   8.75%   7.29%  still Weak
Cash to savings     13.13%  44.38%  Weak -> Strong (helped)
Loans overdue        4.46%   4.46%  still Strong
Loans to assets     78.00%  65.00%  Strong -> Fair (harmed)
Return on assets     2.15%   1.79%  Fair -> Weak (harmed)
Dividend rate       13.44%  13.44%  still Strong

Overall band: still Weak
The measures average Fair.
Reserves to assets is critical and does not reach Fair, so the overall band is at most Weak.

Step 2: Lend to members
It takes UGX 30,000,000 to bring Loans to assets to Strong.
That is not rounded, since UGX 100,000,000 would not bring Loans to assets to Strong.

Journal entry       Debit      Credit
Current loans  30,000,000
Cash                       30,000,000

Measure             Before   After  Band
Reserves to assets   7.29%   7.29%  still Weak
Cash to savings     44.38%  35.00%  still Strong
Loans overdue        4.46%   4.14%  still Strong
Loans to assets     65.00%  70.00%  Fair -> Strong (helped)
Return on assets     1.79%   1.79%  still Weak
Dividend rate       13.44%  13.44%  still Strong

Overall band: still Weak
The measures average Fair.
Reserves to assets is critical and does not reach Fair, so the overall band is at most Weak.

The whole plan

Journal entry       Debit       Credit
Cash           70,000,000
Current loans  30,000,000
Borrowing                  100,000,000

Measure             Before   After  Band
Reserves to assets   8.75%   7.29%  still Weak
Cash to savings     13.13%  35.00%  Weak -> Strong (helped)
Loans overdue        4.46%   4.14%  still Strong
Loans to assets     78.00%  70.00%  still Strong
Return on assets     2.15%   1.79%  Fair -> Weak (harmed)
Dividend rate       13.44%  13.44%  still Strong

Overall band: still Weak
The measures average Fair.
Reserves to assets is critical and does not reach Fair, so the overall band is at most Weak.

Step 2's goal, Loans to assets at Strong, is met.
