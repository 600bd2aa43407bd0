{
  "name": "More cash",
  "steps": [
    {
      "remedy": {
        "name": "Sell shares",
        "debit": {"Cash": 100},
        "credit": {"Shares": 100},
        "at_most": 30000000
      },
      "measure": "Cash to savings",
      "band": "Strong"
    }
  ]
}
