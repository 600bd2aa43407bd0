Remedy: Sell equipment at a gain
This is what UGX 1,000,003 would do.

Journal entry      Debit     Credit
Cash           1,200,003
Equipment                 1,000,003
Other income                200,000

Measure             Before   After  Band
Reserves to assets   8.75%   8.75%  still Weak
Cash to savings     13.13%  13.50%  still Weak
Loans overdue        4.46%   4.46%  still Strong
Loans to assets     78.00%  77.97%  still Strong
Return on assets     2.15%   2.19%  still Fair
Dividend rate       13.44%  13.44%  still Strong

Overall band: still Weak
The measures average Fair.
Reserves to assets is critical and does not reach Fair, so the overall band is at most Weak.
Cash to savings is critical and does not reach Fair, so the overall band is at most Fair.
