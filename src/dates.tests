// The tests give a date as the days from `today`, which is when a scene starts.
import time { Date }

pub const today = Date { year: 2027, month: 3, day: 1 }

pub fn day(days_ahead: Int) -> Date { today.plus_days(days_ahead) else never }

// The days left on food that's far from going on sale. It's dated March 5, 2030.
pub const fresh = 1100
