Remedy: Write off bad loans
This is what UGX 2,000,000 would do.

Journal entry      Debit     Credit
Allowance      2,000,000
Loans                     2,000,000

Measure             Before  After  Band
Reserves to assets   7.00%  7.00%  still Weak
Loan cover           2.50%  0.00%  Fair -> Weak (harmed)
Return on assets     5.00%  5.00%  still Strong

Overall band: still Weak
The measures average Fair.
Reserves to assets is critical and does not reach Fair, so the overall band is at most Weak.
