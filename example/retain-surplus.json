{
  "name": "Retain surplus instead of paying it out as dividends",
  "debit": {"Proposed dividends": 100},
  "credit": {"Reserves": 100}
}
