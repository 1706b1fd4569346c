// What a piece has to meet to get a grade, and which grade it gets.
import ./cloth { Length, Points }

pub const max_grades = 16

// What a length of the grade is worth. Only the ratios between prices matter.
pub type Price = Int where 1 <= it <= 1_000_000

pub data Grade { name: Text, shortest: Length, longest: Length, max_points: Points, price: Price }
  where shortest <= longest

fn Grade.allows(self, length: Int, points: Int) -> Bool {
  @shortest <= length <= @longest and points <= @max_points
}

// Whether a piece is too short, too long or too flawed for the grade.
pub spec fn breaks_limits(grade: Grade, length: Int, points: Int) -> Bool {
  length < grade.shortest or length > grade.longest or points > grade.max_points
}

// Whether the piece may have the grade that it was given, which is none for waste.
pub spec fn is_deserved(given: Grade?, grades: [Grade], length: Int, points: Int) -> Bool {
  if given is some(grade) {
    grades.has(grade) and not breaks_limits(grade, length, points)
  }
}

// Whether no grade that the piece qualifies for is worth more than the one that it was given.
pub spec fn is_best(given: Grade?, grades: [Grade], length: Int, points: Int) -> Bool {
  every other in grades {
    breaks_limits(other, length, points) or (given is some(grade) and grade.price >= other.price)
  }
}

// Returns the dearest grade that a piece qualifies for, or none if it's waste. Of two with the same
// price, the first wins.
pub fn best_grade(grades: [Grade], length: Int, points: Int) -> Grade? {
  claim is_deserved(result, grades, length, points)
  claim is_best(result, grades, length, points)

  grades.filter(grade => grade.allows(length, points)).min_by(grade => -grade.price)
}

// A name that comes again keeps its first price. A new one is worth three quarters of the cheapest
// line before it, rounded up, or 100 if there's none.
pub spec fn is_default_price(price: Int, earlier: [Grade], name: Str) -> Bool {
  if earlier.find_where(grade => grade.name == name) is some(first) {
    price == earlier[first].price
  } else if earlier.is_empty() {
    price == 100
  } else {
    earlier.any(grade => 3 * grade.price <= 4 * price)
      and every grade in earlier { 4 * (price - 1) < 3 * grade.price }
  }
}

// Returns the price of a grade that the table gave none for.
pub fn default_price(earlier: [Grade], name: Str) -> Price {
  claim is_default_price(result, earlier, name)

  if earlier.first_where(grade => grade.name == name) is some(namesake) { return namesake.price }
  cheapest = earlier.min_by(grade => grade.price) else return 100
  (cheapest.price * 3).ceil_div(4)
}
