// What the tests share.
import ./policy { Policy, Rung }

// So many days or hours after the start of 1970.
pub fn day(number: Int) -> Moment { Moment.epoch() + number * 24h }
pub fn hour(number: Int) -> Moment { Moment.epoch() + number * 1h }

// Canceling is late within 12 hours, and a waiting list place is last-minute within 24.
pub fn terms() -> Policy {
  Policy {
    late_minutes: 720,
    last_minute_offer_minutes: 1440,
    strike_days: 30,
    horizon_days: 14,
    ladder: [Rung { strikes: 2, horizon_days: 7 }, Rung { strikes: 4, horizon_days: 2 }],
  }
}
