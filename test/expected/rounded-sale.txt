Remedy: Sell spare equipment at 80% of its book value
It takes UGX 7,733,429 to bring Cash to savings to Fair.
Rounded up, that is UGX 7,800,000.

Journal entry      Debit     Credit
Cash           6,240,000
Losses         1,560,000
Equipment                 7,800,000

Measure             Before   After  Band
Reserves to assets   8.75%   8.78%  still Weak
Cash to savings     13.07%  15.02%  Weak -> Fair (helped)
Loans overdue        4.46%   4.46%  still Strong
Loans to assets     78.03%  78.27%  still Strong
Return on assets     2.11%   1.81%  Fair -> Weak (harmed)
Dividend rate       13.44%  13.44%  still Strong

Overall band: still Weak
The measures average Fair.
Reserves to assets is critical and does not reach Fair, so the overall band is at most Weak.
