Remedy: Sell spare equipment at 80% of its book value
No amount up to the UGX 20,000,000 available brings the overall band to Fair.
This is what all of it would do.

Journal entry       Debit      Credit
Cash           16,000,000
Losses          4,000,000
Equipment                  20,000,000

Measure             Before   After  Band
Reserves to assets   8.75%   8.82%  still Weak
Cash to savings     13.13%  18.13%  Weak -> Fair (helped)
Loans overdue        4.46%   4.46%  still Strong
Loans to assets     78.00%  78.63%  still Strong
Return on assets     2.15%   1.36%  Fair -> Weak (harmed)
Dividend rate       13.44%  13.44%  still Strong

Overall band: still Weak
The measures average Fair.
Reserves to assets is critical and does not reach Fair, so the overall band is at most Weak.
