// What the tests share.
import ./policy { Policy, Rung }

// Canceling is late within 12 hours, and a waiting list place is last-minute within 24.
pub fn terms() -> Policy {
  Policy {
    late_minutes: 720,
    last_minute_offer_minutes: 1440,
    strike_days: 30,
    horizon_days: 14,
    ladder: [Rung { strikes: 2, horizon_days: 7 }, Rung { strikes: 4, horizon_days: 2 }],
  }
}
