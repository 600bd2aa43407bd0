Remedy: Retain surplus
No amount up to the UGX 4,000,000 available brings Reserves to assets to Strong.
This is what all of it would do.

Journal entry      Debit     Credit
Undistributed  4,000,000
Reserves                  4,000,000

Measure             Before   After  Band
Reserves to assets   7.07%  11.11%  Weak -> Fair (helped)
Loan cover           2.50%   2.50%  still Fair
Return on assets     5.05%   5.05%  still Strong

Overall band: Weak -> Fair
The measures average Fair.
