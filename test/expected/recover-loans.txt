Remedy: Recover loans
It takes UGX 8,053,692 to bring Cash to savings to Fair.

Journal entry      Debit     Credit
Cash           5,637,584
Savings        2,416,108
Overdue loans             7,651,008
Loan income                 402,684

Measure             Before   After  Band
Reserves to assets   8.75%   8.79%  still Weak
Cash to savings     13.13%  15.00%  Weak -> Fair (helped)
Loans overdue        4.46%   2.55%  still Strong
Loans to assets     78.00%  76.78%  still Strong
Return on assets     2.15%   2.24%  still Fair
Dividend rate       13.44%  13.44%  still Strong

Overall band: still Weak
The measures average Fair.
Reserves to assets is critical and does not reach Fair, so the overall band is at most Weak.
