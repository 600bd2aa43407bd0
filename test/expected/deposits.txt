Remedy: Take in new savings
It takes UGX 8,000,000,000 to bring the overall band to Strong.

Journal entry          Debit         Credit
Cash           8,000,000,000
Savings                       8,000,000,000

Measure           Before   After  Band
Cash to savings   12.20%  20.00%  Weak -> Strong (helped)
Loans to assets   90.00%  83.33%  Weak -> Fair (helped)
Shares to assets  18.00%  16.67%  still Strong

Overall band: Fair -> Strong
The measures average Strong.
