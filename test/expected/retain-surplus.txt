Remedy: Retain surplus instead of paying it out as dividends
It takes UGX 6,250,000 to bring Reserves to assets to Fair.

Journal entry           Debit     Credit
Proposed dividends  6,250,000
Reserves                       6,250,000

Measure             Before   After  Band
Reserves to assets   8.75%  10.00%  Weak -> Fair (helped)
Cash to savings     13.13%  13.13%  still Weak
Loans overdue        4.46%   4.46%  still Strong
Loans to assets     78.00%  78.00%  still Strong
Return on assets     2.15%   2.15%  still Fair
Dividend rate       13.44%   6.72%  Strong -> Weak (harmed)

Overall band: Weak -> Fair
The measures average Fair.
Cash to savings is critical and does not reach Fair, so the overall band is at most Fair.
