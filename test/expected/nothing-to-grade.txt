The figures balance to the shilling.

Heading                    UGX
Assets                       0
  Cash                       0
  Current loans              0
  Overdue loans              0
  Equipment                  0
Liabilities                  0
  Savings                    0
  Borrowing                  0
  Proposed dividends         0
Equity before surplus        0
  Shares                     0
  Reserves                   0
Income                 300,000
  Loan income                0
  Other income         300,000
Expenses               300,000
  Interest paid              0
  Running costs        300,000
  Losses                     0

Measure             UGX  Out of      Ratio  Band
Reserves to assets    0       0  undefined  no band
Cash to savings       0       0  undefined  no band
Loans overdue         0       0  undefined  no band
Loans to assets       0       0  undefined  no band
Return on assets      0       0  undefined  no band
Dividend rate         0       0  undefined  no band

Overall band: no band
No ratio is defined, so there is nothing to grade.
