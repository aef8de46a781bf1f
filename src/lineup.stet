// How many problems of each grade a round has, and the list that asks for them.
import ./puzzle { Grade }

const max_problems = 30

// The easy grade has only this many sets of answers, so the search for one more would never end.
const max_easy = 20

type Count = Int where 0 <= it <= max_problems

pub data Lineup { easy: Count, medium: Count, hard: Count }
  where 1 <= easy + medium + hard <= max_problems, easy <= max_easy

pub table Mistake | message: LogLine {
  not_a_list      | "takes GRADE:COUNT with commas and no spaces, as in easy:2,medium:3,hard:1"
  unknown_grade   | "has a grade that isn't easy, medium or hard"
  repeated_grade  | "has the same grade twice"
  bad_count       | "has a count that isn't a whole number from 1 to {max_problems}"
  too_many        | "can have at most {max_problems} problems"
  too_many_easy   | "can have at most {max_easy} easy problems, as there are no more sets of easy answers"
}

// Reads a list such as "hard:1,easy:2".
pub fn Lineup.parse(list: Str) -> Lineup {
  var counts: [Count; 3] = [0, 0, 0]
  for entry in list.split(',') {
    (name, some(digits)) = entry.cut(':') else fail Mistake.not_a_list
    if entry.has(' ') { fail Mistake.not_a_list }
    grade = Grade.from_name(name) else fail Mistake.unknown_grade
    count = digits.parse_digits(10) else fail Mistake.bad_count
    if not (1 <= count <= max_problems) { fail Mistake.bad_count }
    if counts[Int(grade)] > 0 { fail Mistake.repeated_grade }
    counts[Int(grade)] = count
  }

  [easy, medium, hard] = counts
  if easy + medium + hard > max_problems { fail Mistake.too_many }
  if easy > max_easy { fail Mistake.too_many_easy }
  Lineup { easy, medium, hard }
}

pub fn Lineup.count(self, grade: Grade) -> Int {
  match grade {
    :easy => @easy
    :medium => @medium
    :hard => @hard
  }
}

// The grades that it has, easiest first, as in "easy:2,hard:1".
pub fn Lineup.list(self) -> Text {
  grades = Grade.all.filter(grade => @count(grade) > 0)
  grades.map(grade => "{grade.name}:{@count(grade)}").join(",")
}
