// What one table has said so far, and what each of its commands does.
import ./grades { Grade, default_price, max_grades }
import ./protocol { Command, GradeLine, Refusal }

pub type Session { next_grades: List<Grade> = [] }

pub fn Session.new() -> Session { Session {} }

pub fn Session.run(edit self, command: Command) fails Refusal {
  // A command that's refused changes nothing.
  claim if fails { identical(self, old self) }

  match command {
    :grade(line) => @add_grade(line)
  }
}

fn Session.add_grade(edit self, line: GradeLine) {
  if @next_grades.size >= max_grades { fail Refusal.too_many_grades }
  GradeLine { name, shortest, longest, max_points, .. } = line
  price = line.price else default_price(@next_grades, name)
  @next_grades.push(Grade { name, shortest, longest, max_points, price })
}
