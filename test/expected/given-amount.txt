Remedy: Retain surplus instead of paying it out as dividends
This is what UGX 1,234,567 would do.

Journal entry           Debit     Credit
Proposed dividends  1,234,567
Reserves                       1,234,567

Measure             Before   After  Band
Reserves to assets   8.75%   9.00%  still Weak
Cash to savings     13.07%  13.07%  still Weak
Loans overdue        4.46%   4.46%  still Strong
Loans to assets     78.03%  78.03%  still Strong
Return on assets     2.11%   2.11%  still Fair
Dividend rate       13.44%  12.11%  still Strong

Overall band: still Weak
The measures average Fair.
Reserves to assets is critical and does not reach Fair, so the overall band is at most Weak.
Cash to savings is critical and does not reach Fair, so the overall band is at most Fair.
