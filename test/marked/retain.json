{"name": "Retain surplus", "debit": {"Undistributed": 100}, "credit": {"Reserves": 100}}
