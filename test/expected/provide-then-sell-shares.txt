Plan: Provide, then sell shares

Step 1: Provide for bad loans
This is what UGX 29,999,999 would do.

Journal entry       Debit      Credit
Provisions     29,999,999
Allowance                  29,999,999

Measure             Before    After  Band
Reserves to assets   7.00%  <10.00%  still Weak
Loan cover           2.50%   40.00%  Fair -> Strong (helped)
Return on assets     5.00%  -35.71%  Strong -> Weak (harmed)

Overall band: still Weak
The measures average Fair.
Reserves to assets is critical and does not reach Fair, so the overall band is at most Weak.

Step 2: Provide for bad loans
This is what UGX 5,000,001 would do.

Journal entry      Debit     Credit
Provisions     5,000,001
Allowance                 5,000,001

Measure              Before    After  Band
Reserves to assets  <10.00%   10.77%  Weak -> Fair (helped)
Loan cover           40.00%   46.25%  still Strong
Return on assets    -35.71%  -46.15%  still Weak

Overall band: Weak -> Fair
The measures average Fair.
Warning: Total equity falls from UGX 1 to UGX -5,000,000, so the members would own nothing.

Step 3: Sell new shares
This is what UGX 2,000,000 would do.

Journal entry      Debit     Credit
Cash           2,000,000
Shares                    2,000,000

Measure              Before    After  Band
Reserves to assets   10.77%   10.45%  still Fair
Loan cover           46.25%   46.25%  still Strong
Return on assets    -46.15%  -44.78%  still Weak

Overall band: still Fair
The measures average Fair.

The whole plan

Journal entry       Debit      Credit
Cash            2,000,000
Provisions     35,000,000
Allowance                  35,000,000
Shares                      2,000,000

Measure             Before    After  Band
Reserves to assets   7.00%   10.45%  Weak -> Fair (helped)
Loan cover           2.50%   46.25%  Fair -> Strong (helped)
Return on assets     5.00%  -44.78%  Strong -> Weak (harmed)

Overall band: Weak -> Fair
The measures average Fair.
Warning: Total equity falls from UGX 30,000,000 to UGX -3,000,000, so the members would own nothing.
