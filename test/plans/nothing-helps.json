{
  "name": "Nothing helps",
  "steps": [
    {
      "remedy": {
        "name": "Take deposits",
        "debit": {"Cash": 100},
        "credit": {"Savings": 100}
      },
      "measure": "Reserves to assets",
      "band": "Fair"
    },
    {
      "remedy": {
        "name": "Retain surplus",
        "debit": {"Proposed dividends": 100},
        "credit": {"Reserves": 100},
        "at_most": 0
      },
      "band": "Fair"
    }
  ]
}
