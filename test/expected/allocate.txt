Remedy: Retain surplus
It takes UGX 3,000,000 to bring Reserves to assets to Fair.

Journal entry      Debit     Credit
Undistributed  3,000,000
Reserves                  3,000,000

Measure             Before   After  Band
Reserves to assets   7.00%  10.00%  Weak -> Fair (helped)
Loan cover           2.50%   2.50%  still Fair
Return on assets     5.00%   5.00%  still Strong

Overall band: Weak -> Fair
The measures average Fair.
