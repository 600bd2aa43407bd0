{
  "name": "Provide, then sell shares",
  "steps": [
    {
      "remedy": {
        "name": "Provide for bad loans",
        "debit": {"Provisions": 100},
        "credit": {"Allowance": 100}
      },
      "amount": 29999999
    },
    {
      "remedy": {
        "name": "Provide for bad loans",
        "debit": {"Provisions": 100},
        "credit": {"Allowance": 100}
      },
      "amount": 5000001
    },
    {
      "remedy": {
        "name": "Sell new shares",
        "debit": {"Cash": 100},
        "credit": {"Shares": 100}
      },
      "amount": 2000000
    }
  ]
}
