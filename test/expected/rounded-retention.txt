Remedy: Retain surplus instead of paying it out as dividends
It takes UGX 6,231,326 to bring the overall band to Fair.
Rounded up, that is UGX 6,500,000.

Journal entry           Debit     Credit
Proposed dividends  6,500,000
Reserves                       6,500,000

Measure             Before   After  Band
Reserves to assets   8.75%  10.05%  Weak -> Fair (helped)
Cash to savings     13.07%  13.07%  still Weak
Loans overdue        4.46%   4.46%  still Strong
Loans to assets     78.03%  78.03%  still Strong
Return on assets     2.11%   2.11%  still Fair
Dividend rate       14.30%   7.31%  Strong -> Weak (harmed)

Overall band: Weak -> Fair
The measures average Fair.
Cash to savings is critical and does not reach Fair, so the overall band is at most Fair.
