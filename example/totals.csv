Account,Heading,Debit,Credit
Cash in the safe,Cash,"4,350,200",
Bank account,Cash,"31,420,650",
Mobile money float,Cash,"6,229,150",
Loans up to date,Current loans,"372,600,000",
Loans over 30 days late,Overdue loans,"17,400,000",
Vehicles and equipment at cost,Equipment,"95,000,000",
Accumulated depreciation,Equipment,,"27,000,000"
Members' savings,Savings,,"268,500,000"
Fixed deposits,Savings,,"51,500,000"
Loan from the federation,Borrowing,,"20,000,000"
Proposed dividends,Proposed dividends,,"12,500,000"
Members' shares,Shares,,"93,000,000"
Statutory reserve,Reserves,,"31,000,000"
Retained earnings,Reserves,,"12,750,000"
Interest on loans,Loan income,,"78,300,000"
Fees and commissions,Other income,,"5,200,000"
Interest on savings and borrowing,Interest paid,"21,600,000",
Salaries,Running costs,"29,400,000",
Rent and office costs,Running costs,"18,250,000",
Loans written off,Losses,"3,500,000",
