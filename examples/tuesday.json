{
  "tiers": [
    {"name": "Bronze", "guarantee": 300, "min_minutes": 240},
    {"name": "Silver", "guarantee": 550, "min_minutes": 360, "min_peak_minutes": 120},
    {"name": "Gold", "guarantee": 800, "min_minutes": 450, "min_peak_minutes": 280, "min_booked_percent": 90}
  ],
  "peaks": [
    {"start": "2027-01-05T12:00:00+05:30", "end": "2027-01-05T14:00:00+05:30"},
    {"start": "2027-01-05T19:00:00+05:30", "end": "2027-01-05T22:00:00+05:30"}
  ],
  "suspensions": [
    {"start": "2027-01-05T18:00:00+05:30", "end": "2027-01-05T19:30:00+05:30"}
  ],
  "riders": [
    {
      "id": "asha",
      "slots": [
        {"start": "2027-01-05T11:00:00+05:30", "end": "2027-01-05T15:00:00+05:30"},
        {"start": "2027-01-05T18:00:00+05:30", "end": "2027-01-05T22:00:00+05:30"}
      ],
      "connections": [
        {"start": "2027-01-05T10:58:20+05:30", "end": "2027-01-05T12:40:10+05:30"},
        {"start": "2027-01-05T12:44:05+05:30", "end": "2027-01-05T15:00:00+05:30"},
        {"start": "2027-01-05T19:32:40+05:30", "end": "2027-01-05T21:45:00+05:30"}
      ],
      "deliveries": [
        {"start": "2027-01-05T12:05:00+05:30", "end": "2027-01-05T12:35:00+05:30", "pay": 145.50},
        {"start": "2027-01-05T13:10:00+05:30", "end": "2027-01-05T13:50:00+05:30", "pay": 160},
        {"start": "2027-01-05T21:40:00+05:30", "end": "2027-01-05T22:20:00+05:30", "pay": 120}
      ]
    },
    {
      "id": "imran",
      "slots": [
        {"start": "2027-01-05T11:00:00+05:30", "end": "2027-01-05T15:00:00+05:30"},
        {"start": "2027-01-05T18:00:00+05:30", "end": "2027-01-05T22:00:00+05:30"}
      ],
      "connections": [
        {"start": "2027-01-05T11:00:00+05:30", "end": "2027-01-05T12:30:00+05:30"},
        {"start": "2027-01-05T12:50:00+05:30", "end": "2027-01-05T15:00:00+05:30"},
        {"start": "2027-01-05T19:30:00+05:30", "end": "2027-01-05T22:00:00+05:30"}
      ],
      "deliveries": [
        {"start": "2027-01-05T13:00:00+05:30", "end": "2027-01-05T13:30:00+05:30", "pay": 190},
        {"start": "2027-01-05T20:40:00+05:30", "end": "2027-01-05T21:20:00+05:30", "pay": 220}
      ],
      "breaks": [
        {"start": "2027-01-05T14:10:00+05:30", "end": "2027-01-05T14:20:00+05:30"},
        {"start": "2027-01-05T20:00:00+05:30", "end": "2027-01-05T20:15:00+05:30"}
      ]
    },
    {
      "id": "meena",
      "slots": [
        {"start": "2027-01-05T21:00:00+05:30", "end": "2027-01-06T01:00:00+05:30"}
      ],
      "connections": [
        {"start": "2027-01-05T21:00:00+05:30", "end": "2027-01-06T00:55:00+05:30"}
      ],
      "deliveries": [
        {"start": "2027-01-05T22:10:00+05:30", "end": "2027-01-05T22:50:00+05:30", "pay": 170},
        {"start": "2027-01-06T00:45:00+05:30", "end": "2027-01-06T01:10:00+05:30", "pay": 150}
      ]
    }
  ]
}
