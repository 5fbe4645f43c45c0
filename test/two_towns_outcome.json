{
  "current_year": 2027,
  "threshold": {
    "measure": "total_moved",
    "francs": 10
  },
  "reviews": [
    {
      "year": 2026,
      "window": {
        "first": 2025,
        "last": 2025
      },
      "comparison": {
        "paid": {
          "municipalities": {
            "A": 100,
            "B": -100
          },
          "canton": 0
        },
        "rerun": {
          "municipalities": {
            "A": 50,
            "B": -50
          },
          "canton": 0
        },
        "difference": {
          "municipalities": {
            "A": -50,
            "B": 50
          },
          "canton": 0
        },
        "size": 50,
        "is_reopened": true
      },
      "passed_on": {
        "municipalities": {
          "A": -50,
          "B": 50
        },
        "canton": 0
      },
      "unexplained": 0
    }
  ],
  "unpaid_years": [],
  "years_without_formula": [],
  "year_checks": [
    {
      "year": 2025,
      "unexplained": 0
    }
  ],
  "poolings": [],
  "municipalities": [
    "A",
    "B"
  ],
  "totals": {
    "municipalities": {
      "A": -50,
      "B": 50
    },
    "canton": 0
  },
  "earlier": {
    "municipalities": {
      "A": -100,
      "B": 100
    },
    "canton": 0
  },
  "schedule": [
    {
      "municipalities": {
        "A": -50,
        "B": 150
      },
      "canton": -100
    },
    {
      "municipalities": {
        "A": -50
      },
      "canton": 50
    },
    {
      "municipalities": {
        "A": -50
      },
      "canton": 50
    }
  ],
  "new_installments": [
    {
      "municipalities": {
        "B": 50
      },
      "canton": -50
    },
    {
      "municipalities": {},
      "canton": 0
    },
    {
      "municipalities": {
        "A": -50
      },
      "canton": 50
    }
  ],
  "has_settlements": true,
  "has_corrections": true
}
