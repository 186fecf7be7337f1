{
  "household": {
    "name": "Sok",
    "village": "",
    "people": 5,
    "rate": 4000,
    "milling": 64,
    "rice_price": {
      "riel": 2500,
      "dollars": 0.00
    },
    "first_month": "jan",
    "savings": {
      "riel": 0,
      "dollars": 0.00
    },
    "activities": [
      {
        "id": 1,
        "name": "Wet rice",
        "terms": {
          "harvest": {
            "is_rice": true,
            "measure": {
              "name": "sack",
              "kilograms": 50.00
            },
            "timing": {
              "rhythm": {
                "occasion": 1
              },
              "season": [
                "nov"
              ]
            },
            "harvested": {
              "count": 20.00,
              "unit": "own"
            },
            "in_poor_year": {
              "instead": {
                "count": 15.00,
                "unit": "own"
              }
            },
            "stored": {
              "count": 0.00,
              "unit": "own"
            },
            "kept": {
              "count": 20.00,
              "unit": "own"
            },
            "set_aside": {
              "count": 0.00,
              "unit": "own"
            },
            "sold": {
              "count": 0.00,
              "unit": "own"
            },
            "price": {
              "amount": {
                "riel": 0,
                "dollars": 0.00
              },
              "per": "own"
            }
          }
        },
        "costs": []
      },
      {
        "id": 2,
        "name": "Maize",
        "terms": {
          "harvest": {
            "is_rice": false,
            "measure": {
              "name": "sack",
              "kilograms": 50.00
            },
            "timing": {
              "rhythm": {
                "occasion": 1
              },
              "season": [
                "sep"
              ]
            },
            "harvested": {
              "count": 10.00,
              "unit": "own"
            },
            "in_poor_year": {
              "instead": {
                "count": 3.00,
                "unit": "own"
              }
            },
            "stored": {
              "count": 0.00,
              "unit": "own"
            },
            "kept": {
              "count": 3.00,
              "unit": "own"
            },
            "set_aside": {
              "count": 0.00,
              "unit": "own"
            },
            "sold": {
              "count": 4.00,
              "unit": "own"
            },
            "price": {
              "amount": {
                "riel": 1100,
                "dollars": 0.00
              },
              "per": "kg"
            }
          }
        },
        "costs": []
      },
      {
        "id": 3,
        "name": "Rice bought",
        "terms": {
          "rice_bought": [
            {
              "is_milled": true,
              "measure": {
                "name": "sack",
                "kilograms": 50.00
              },
              "quantity": {
                "count": 8.00,
                "unit": "own"
              },
              "timing": {
                "rhythm": "month",
                "season": [
                  "oct"
                ]
              }
            },
            {
              "amount": {
                "riel": 0,
                "dollars": 0.00
              },
              "per": "own"
            }
          ]
        },
        "costs": []
      },
      {
        "id": 4,
        "name": "Rice eaten",
        "terms": {
          "rice_eaten": {
            "is_milled": true,
            "measure": {
              "name": "can",
              "kilograms": 0.25
            },
            "quantity": {
              "count": 11.00,
              "unit": "own"
            },
            "timing": {
              "rhythm": "day",
              "season": [
                "jan",
                "feb",
                "mar",
                "apr",
                "may",
                "jun",
                "jul",
                "aug",
                "sep",
                "oct",
                "nov",
                "dec"
              ]
            }
          }
        },
        "costs": []
      },
      {
        "id": 5,
        "name": "Wages",
        "terms": {
          "takings": {
            "amount": {
              "riel": 10000,
              "dollars": 0.00
            },
            "in_poor_year": "same",
            "timing": {
              "rhythm": "day",
              "season": [
                "jan",
                "feb",
                "mar",
                "apr",
                "may",
                "jun",
                "jul",
                "aug",
                "sep",
                "oct",
                "nov",
                "dec"
              ]
            }
          }
        },
        "costs": []
      },
      {
        "id": 6,
        "name": "Food",
        "terms": {
          "spending": {
            "amount": {
              "riel": 9000,
              "dollars": 0.00
            },
            "in_poor_year": "same",
            "timing": {
              "rhythm": "day",
              "season": [
                "jan",
                "feb",
                "mar",
                "apr",
                "may",
                "jun",
                "jul",
                "aug",
                "sep",
                "oct",
                "nov",
                "dec"
              ]
            }
          }
        },
        "costs": []
      },
      {
        "id": 7,
        "name": "Wedding",
        "terms": {
          "spending": {
            "amount": {
              "riel": 900000,
              "dollars": 0.00
            },
            "in_poor_year": "same",
            "timing": {
              "rhythm": {
                "occasion": 1
              },
              "season": [
                "apr"
              ]
            }
          }
        },
        "costs": []
      }
    ]
  },
  "answers": [
    {
      "question": {
        "activity": [
          2,
          "Maize",
          {
            "unaccounted": {
              "used": "350000000",
              "available": "500000000"
            }
          }
        ]
      },
      "note": "Fed to the pigs"
    },
    {
      "question": {
        "activity": [
          2,
          "Maize",
          {
            "kept_food_lost": "150000000"
          }
        ]
      },
      "note": "They buy some"
    },
    {
      "question": {
        "activity": [
          3,
          "Rice bought",
          {
            "free_rice": "400000000"
          }
        ]
      },
      "note": "From a daughter"
    },
    {
      "question": {
        "household": {
          "rice_runs_out": {
            "months": [
              "jun",
              "jul",
              "aug",
              "sep"
            ],
            "lacking": "278500000"
          }
        }
      },
      "note": "They borrow rice"
    },
    {
      "question": {
        "household": {
          "poor_rice_runs_out": {
            "months": [
              "apr",
              "may",
              "jun",
              "jul",
              "aug",
              "sep"
            ],
            "lacking": "438500000"
          }
        }
      },
      "note": "They eat maize"
    },
    {
      "question": {
        "household": {
          "cash_runs_out": [
            "apr",
            "780000"
          ]
        }
      },
      "note": "A brother helps"
    }
  ],
  "is_closed": true
}
