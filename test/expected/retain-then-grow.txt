Plan: Retain, then grow

Step 1: Provide for bad loans
Nothing is needed: Loan cover already reaches Fair.

Step 2: Retain surplus
It takes UGX 3,000,000 to bring Reserves to assets to Fair.

Journal entry      Debit     Credit
Undistributed  3,000,000
Reserves                  3,000,000

Measure             Before   After  Band
Reserves to assets   7.00%  10.00%  Weak -> Fair (helped)
Loan cover           2.50%   2.50%  still Fair
Return on assets     5.00%   5.00%  still Strong

Overall band: Weak -> Fair
The measures average Fair.

Step 3: Sell new shares
No amount brings Loan cover to Strong.

Step 4: Take in new savings
This is what UGX 10,000,000 would do.

Journal entry       Debit      Credit
Cash           10,000,000
Savings                    10,000,000

Measure             Before  After  Band
Reserves to assets  10.00%  9.09%  Fair -> Weak (harmed)
Loan cover           2.50%  2.50%  still Fair
Return on assets     5.00%  4.55%  still Strong

Overall band: Fair -> Weak
The measures average Fair.
Reserves to assets is critical and does not reach Fair, so the overall band is at most Weak.

The whole plan

Journal entry       Debit      Credit
Cash           10,000,000
Undistributed   3,000,000
Savings                    10,000,000
Reserves                    3,000,000

Measure             Before  After  Band
Reserves to assets   7.00%  9.09%  still Weak
Loan cover           2.50%  2.50%  still Fair
Return on assets     5.00%  4.55%  still Strong

Overall band: still Weak
The measures average Fair.
Reserves to assets is critical and does not reach Fair, so the overall band is at most Weak.

Step 1's goal, Loan cover at Fair, is met.
Step 2's goal, Reserves to assets at Fair, is not met.
Step 3's goal, Loan cover at Strong, is not met.
