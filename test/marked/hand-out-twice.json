{
  "name": "Hand it out twice",
  "steps": [
    {
      "remedy": {
        "name": "Retain surplus",
        "debit": {"Undistributed": 100},
        "credit": {"Reserves": 100}
      },
      "amount": 3000000
    },
    {
      "remedy": {
        "name": "Issue bonus shares",
        "debit": {"Undistributed": 100},
        "credit": {"Shares": 100}
      },
      "amount": 2000001
    }
  ]
}
