{
  "name": "Back to Fair in round sums",
  "steps": [
    {
      "remedy": {
        "name": "Sell spare equipment at 80% of its book value",
        "debit": {"Cash": 80, "Losses": 20},
        "credit": {"Equipment": 100},
        "at_most": 20000000,
        "round_to": 1000000
      },
      "measure": "Cash to savings",
      "band": "Fair"
    },
    {
      "remedy": {
        "name": "Retain surplus instead of paying it out as dividends",
        "debit": {"Proposed dividends": 100},
        "credit": {"Reserves": 100},
        "round_to": 50000
      },
      "band": "Fair"
    }
  ]
}
