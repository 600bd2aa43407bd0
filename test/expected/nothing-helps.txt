Plan: Nothing helps

Step 1: Take deposits
No amount brings Reserves to assets to Fair.

Step 2: Retain surplus
Nothing is available for this remedy, so it cannot bring the overall band to Fair.

The whole plan

Journal entry  Debit  Credit

Measure             Before   After  Band
Reserves to assets   8.75%   8.75%  still Weak
Cash to savings     13.13%  13.13%  still Weak
Loans overdue        4.46%   4.46%  still Strong
Loans to assets     78.00%  78.00%  still Strong
Return on assets     2.15%   2.15%  still Fair
Dividend rate       13.44%  13.44%  still Strong

Overall band: still Weak
The measures average Fair.
Reserves to assets is critical and does not reach Fair, so the overall band is at most Weak.
Cash to savings is critical and does not reach Fair, so the overall band is at most Fair.

Step 1's goal, Reserves to assets at Fair, is not met.
Step 2's goal, the overall band at Fair, is not met.
