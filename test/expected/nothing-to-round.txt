Plan: Nothing to round

Step 1: Sell spare equipment at 80% of its book value
This is what UGX 7,812,345 would do.

Journal entry      Debit     Credit
Cash           6,249,876
Losses         1,562,469
Equipment                 7,812,345

Measure             Before   After  Band
Reserves to assets   8.75%   8.78%  still Weak
Cash to savings     13.07%  15.02%  Weak -> Fair (helped)
Loans overdue        4.46%   4.46%  still Strong
Loans to assets     78.03%  78.27%  still Strong
Return on assets     2.11%   1.81%  Fair -> Weak (harmed)
Dividend rate       13.44%  13.44%  still Strong

Overall band: still Weak
The measures average Fair.
Reserves to assets is critical and does not reach Fair, so the overall band is at most Weak.

Step 2: Sell spare equipment at 80% of its book value
Nothing is needed: Cash to savings already reaches Fair.

The whole plan

Journal entry      Debit     Credit
Cash           6,249,876
Losses         1,562,469
Equipment                 7,812,345

Measure             Before   After  Band
Reserves to assets   8.75%   8.78%  still Weak
Cash to savings     13.07%  15.02%  Weak -> Fair (helped)
Loans overdue        4.46%   4.46%  still Strong
Loans to assets     78.03%  78.27%  still Strong
Return on assets     2.11%   1.81%  Fair -> Weak (harmed)
Dividend rate       13.44%  13.44%  still Strong

Overall band: still Weak
The measures average Fair.
Reserves to assets is critical and does not reach Fair, so the overall band is at most Weak.

Step 2's goal, Cash to savings at Fair, is met.
