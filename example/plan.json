{
  "name": "Back to Fair",
  "steps": [
    {
      "remedy": {
        "name": "Sell spare equipment at 80% of its book value",
        "debit": {"Cash": 80, "Losses": 20},
        "credit": {"Equipment": 100},
        "at_most": 20000000
      },
      "measure": "Cash to savings",
      "band": "Fair"
    },
    {
      "remedy": {
        "name": "Retain surplus instead of paying it out as dividends",
        "debit": {"Proposed dividends": 100},
        "credit": {"Reserves": 100}
      },
      "band": "Fair"
    }
  ]
}
