The figures balance to the shilling.

Heading                       UGX
Assets                 10,000,000
  Cash                  2,500,000
  Current loans         7,500,000
  Overdue loans                 0
  Equipment                     0
Liabilities             8,100,000
  Savings                       0
  Borrowing             8,100,000
  Proposed dividends            0
Equity before surplus   1,400,000
  Shares                 -100,000
  Reserves              1,500,000
Income                    500,000
  Loan income             500,000
  Other income                  0
Expenses                        0
  Interest paid                 0
  Running costs                 0
  Losses                        0

Measure                   UGX      Out of      Ratio  Band
Reserves to assets  1,500,000  10,000,000     15.00%  Strong
Cash to savings     2,500,000           0  undefined  no band
Loans overdue               0   7,500,000      0.00%  Strong
Loans to assets     7,500,000  10,000,000     75.00%  Strong
Return on assets      500,000  10,000,000      5.00%  Strong
Dividend rate               0    -100,000      0.00%  Distressed

Overall band: Fair
The measures average Fair.
Cash to savings has a zero denominator, so it is left out of the average.
Cash to savings is critical and does not reach Fair, so the overall band is at most Fair.
Dividend rate has a negative denominator, so it gets the lowest band.
