[
  {
    "name": "payables",
    "floor_cents": 500000,
    "overdraft": {
      "tiers": [{ "fee_cents": 3500 }, { "over_cents": 1000000, "fee_cents": 15000 }],
      "interest_percent": 18
    }
  },
  { "name": "payroll", "overdraft": { "tiers": [{ "fee_cents": 3500 }] } },
  { "name": "escrow", "floor_cents": 2500000, "overdraft": { "tiers": [{ "fee_cents": 3500 }] } }
]
