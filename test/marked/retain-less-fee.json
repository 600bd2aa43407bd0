{
  "name": "Retain surplus, less a fee",
  "debit": {"Undistributed": 100, "Costs": 2},
  "credit": {"Reserves": 100, "Cash": 2}
}
