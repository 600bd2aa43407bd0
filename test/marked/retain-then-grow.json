{
  "name": "Retain, then grow",
  "steps": [
    {
      "remedy": {
        "name": "Provide for bad loans",
        "debit": {"Provisions": 100},
        "credit": {"Allowance": 100}
      },
      "measure": "Loan cover",
      "band": "Fair"
    },
    {
      "remedy": {
        "name": "Retain surplus",
        "debit": {"Undistributed": 100},
        "credit": {"Reserves": 100}
      },
      "measure": "Reserves to assets",
      "band": "Fair"
    },
    {
      "remedy": {"name": "Sell new shares", "debit": {"Cash": 100}, "credit": {"Shares": 100}},
      "measure": "Loan cover",
      "band": "Strong"
    },
    {
      "remedy": {
        "name": "Take in new savings",
        "debit": {"Cash": 100},
        "credit": {"Savings": 100}
      },
      "amount": 10000000
    }
  ]
}
