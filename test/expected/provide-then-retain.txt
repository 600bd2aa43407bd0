Plan: Provide, retain, then ask the members

Step 1: Provide for bad loans
It takes UGX 2,000,000 to bring Loan cover to Strong.

Journal entry      Debit     Credit
Provisions     2,000,000
Allowance                 2,000,000

Measure             Before  After  Band
Reserves to assets   7.00%  7.14%  still Weak
Loan cover           2.50%  5.00%  Fair -> Strong (helped)
Return on assets     5.00%  3.06%  Strong -> Fair (harmed)

Overall band: still Weak
The measures average Fair.
Reserves to assets is critical and does not reach Fair, so the overall band is at most Weak.

Step 2: Retain surplus
No amount up to the UGX 3,000,000 available brings Reserves to assets to Strong.
This is what all of it would do.

Journal entry      Debit     Credit
Undistributed  3,000,000
Reserves                  3,000,000

Measure             Before   After  Band
Reserves to assets   7.14%  10.20%  Weak -> Fair (helped)
Loan cover           5.00%   5.00%  still Strong
Return on assets     3.06%   3.06%  still Fair

Overall band: Weak -> Fair
The measures average Fair.

Step 3: Raise a levy for the reserves
It takes UGX 2,000,000 to bring the overall band to Strong.

Journal entry      Debit     Credit
Cash           2,000,000
Reserves                  2,000,000

Measure             Before   After  Band
Reserves to assets  10.20%  12.00%  Fair -> Strong (helped)
Loan cover           5.00%   5.00%  still Strong
Return on assets     3.06%   3.00%  still Fair

Overall band: Fair -> Strong
The measures average Strong.

The whole plan

Journal entry      Debit     Credit
Cash           2,000,000
Undistributed  3,000,000
Provisions     2,000,000
Allowance                 2,000,000
Reserves                  5,000,000

Measure             Before   After  Band
Reserves to assets   7.00%  12.00%  Weak -> Strong (helped)
Loan cover           2.50%   5.00%  Fair -> Strong (helped)
Return on assets     5.00%   3.00%  Strong -> Fair (harmed)

Overall band: Weak -> Strong
The measures average Strong.

Step 1's goal, Loan cover at Strong, is met.
Step 2's goal, Reserves to assets at Strong, is met.
Step 3's goal, the overall band at Strong, is met.
