// Divides a shift among teams that work at once, each on a stretch of its own.
import ./carts { Stretch }
import ./library { Positive }
import ./plan { Plan }

// What's on one team's sheet.
pub data Assignment { stretch: Stretch }

pub data NoSuchStretch { number: Int, count: Size }

pub fn assign(plan: Plan, number: Positive) -> Assignment {
  stretches = carts.stretches(plan.cartloads)
  if number > stretches.size { fail NoSuchStretch { number, count: stretches.size } }
  Assignment { stretch: stretches[number - 1] }
}
