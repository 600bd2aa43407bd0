Remedy: Repay the federation
It takes UGX 5,000,000 to bring the overall band to Strong.

Journal entry      Debit     Credit
Borrowing      5,000,000
Cash                      5,000,000

Measure            Before      After  Band
Cash to savings    40.00%     33.33%  still Strong
Cost of borrowing  20.00%  undefined  Weak -> no band

Overall band: Fair -> Strong
The measures average Strong.
Cost of borrowing has a zero denominator, so it is left out of the average.
