{
  "name": "Provide, retain, then ask the members",
  "steps": [
    {
      "remedy": {
        "name": "Provide for bad loans",
        "debit": {"Provisions": 100},
        "credit": {"Allowance": 100}
      },
      "measure": "Loan cover",
      "band": "Strong"
    },
    {
      "remedy": {
        "name": "Retain surplus",
        "debit": {"Undistributed": 100},
        "credit": {"Reserves": 100}
      },
      "measure": "Reserves to assets",
      "band": "Strong"
    },
    {
      "remedy": {
        "name": "Raise a levy for the reserves",
        "debit": {"Cash": 100},
        "credit": {"Reserves": 100}
      },
      "band": "Strong"
    }
  ]
}
