Account,Heading,Debit,Credit
Bank,Cash,22000000,
Loans to members,Loans,80000000,
Loan loss allowance,Allowance,,2000000
Savings,Savings,,70000000
Shares,Shares,,18000000
Statutory reserve,Reserves,,7000000
Interest on loans,Interest,,15000000
Running costs,Costs,10000000,
