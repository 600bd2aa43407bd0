{
  "name": "Retain, then provide",
  "steps": [
    {
      "remedy": {
        "name": "Retain surplus",
        "debit": {"Undistributed": 100},
        "credit": {"Reserves": 100}
      },
      "amount": 1000000
    },
    {
      "remedy": {
        "name": "Take in new savings",
        "debit": {"Cash": 100},
        "credit": {"Savings": 100}
      },
      "amount": 1000000
    },
    {
      "remedy": {
        "name": "Provide for bad loans",
        "debit": {"Provisions": 100},
        "credit": {"Allowance": 100}
      },
      "amount": 1000000
    }
  ]
}
