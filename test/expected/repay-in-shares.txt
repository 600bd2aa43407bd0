Remedy: Repay the federation, half in shares
This is what UGX 1,000,001 would do.

Journal entry    Debit   Credit
Borrowing      900,000
Interest paid  100,001
Cash                    500,001
Shares                  500,000

Measure             Before   After  Band
Reserves to assets   8.75%   8.76%  still Weak
Cash to savings     13.13%  12.97%  still Weak
Loans overdue        4.46%   4.46%  still Strong
Loans to assets     78.00%  78.08%  still Strong
Return on assets     2.15%   2.13%  still Fair
Dividend rate       13.44%  13.37%  still Strong

Overall band: still Weak
The measures average Fair.
Reserves to assets is critical and does not reach Fair, so the overall band is at most Weak.
Cash to savings is critical and does not reach Fair, so the overall band is at most Fair.
