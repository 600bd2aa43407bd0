Remedy: Provide for bad loans
It takes UGX 30,000,000 to bring the overall band to Fair.

Journal entry       Debit      Credit
Provisions     30,000,000
Allowance                  30,000,000

Measure             Before    After  Band
Reserves to assets   7.00%   10.00%  Weak -> Fair (helped)
Loan cover           2.50%   40.00%  Fair -> Strong (helped)
Return on assets     5.00%  -35.71%  Strong -> Weak (harmed)

Overall band: Weak -> Fair
The measures average Fair.
Warning: Total equity falls from UGX 30,000,000 to UGX 0, so the members would own nothing.
