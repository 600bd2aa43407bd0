Remedy: Sell spare equipment
It takes UGX 7,500,000 to bring Cash to savings to Fair.
That is not rounded, since UGX 8,000,000 is more than the UGX 7,900,000 available.

Journal entry      Debit     Credit
Cash           6,000,000
Losses         1,500,000
Equipment                 7,500,000

Measure             Before   After  Band
Reserves to assets   8.75%   8.78%  still Weak
Cash to savings     13.13%  15.00%  Weak -> Fair (helped)
Loans overdue        4.46%   4.46%  still Strong
Loans to assets     78.00%  78.23%  still Strong
Return on assets     2.15%   1.86%  Fair -> Weak (harmed)
Dividend rate       13.44%  13.44%  still Strong

Overall band: still Weak
The measures average Fair.
Reserves to assets is critical and does not reach Fair, so the overall band is at most Weak.
