Remedy: Provide for bad loans
It takes UGX 2,000,000 to bring Loan cover to Strong.

Journal entry      Debit     Credit
Provisions     2,000,000
Allowance                 2,000,000

Measure             Before  After  Band
Reserves to assets   7.00%  7.14%  still Weak
Loan cover           2.50%  5.00%  Fair -> Strong (helped)
Return on assets     5.00%  3.06%  Strong -> Fair (harmed)

Overall band: still Weak
The measures average Fair.
Reserves to assets is critical and does not reach Fair, so the overall band is at most Weak.
