The figures balance to the shilling.

Heading                        UGX
Assets                 500,000,000
  Cash                  42,000,000
  Current loans        382,600,001
  Overdue loans         17,400,000
  Equipment             57,999,999
Liabilities            346,250,001
  Savings              320,000,000
  Borrowing             20,000,000
  Proposed dividends     6,250,001
Equity before surplus  142,999,999
  Shares                93,000,000
  Reserves              49,999,999
Income                  83,500,000
  Loan income           78,300,000
  Other income           5,200,000
Expenses                72,750,000
  Interest paid         21,600,000
  Running costs         47,650,000
  Losses                 3,500,000

Measure                     UGX       Out of    Ratio  Band
Reserves to assets   49,999,999  500,000,000  <10.00%  Weak
Cash to savings      42,000,000  320,000,000   13.13%  Weak
Loans overdue        17,400,000  400,000,001    4.35%  Strong
Loans to assets     400,000,001  500,000,000  >80.00%  Fair
Return on assets     10,750,000  500,000,000    2.15%  Fair
Dividend rate         6,250,001   93,000,000    6.72%  Weak

Overall band: Weak
The measures average Fair.
Reserves to assets is critical and does not reach Fair, so the overall band is at most Weak.
Cash to savings is critical and does not reach Fair, so the overall band is at most Fair.
