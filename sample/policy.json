{
  "late_minutes": 720,
  "last_minute_offer_minutes": 1440,
  "strike_days": 30,
  "horizon_days": 14,
  "ladder": [
    { "strikes": 2, "horizon_days": 7 },
    { "strikes": 4, "horizon_days": 2 }
  ]
}
