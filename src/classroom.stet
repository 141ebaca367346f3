// The students of one connection.
import ./worksheet { Refusal, Worksheet }

const max_students = 64

type Student { name: Text, sheet: Worksheet }

pub type Classroom { students: List<Student> = [] }
  claim @students.size <= max_students

pub fn Classroom.new() -> Classroom { Classroom {} }

fn Classroom.find(self, name: Str) -> Size? {
  @students.find_where(student => student.name == name)
}

// A student joins by writing a first line.
pub fn Classroom.write(edit self, name: Str, number: Int, text: Str) fails Refusal {
  if @find(name) is some(at) { return @students[at].sheet.write(number, text) }
  if @students.size == max_students { fail :classroom_full }

  var sheet = Worksheet()
  sheet.write(number, text)
  @students.push(Student { name, sheet })
}

// A student leaves by erasing every line.
pub fn Classroom.erase(edit self, name: Str, number: Int) fails Refusal {
  at = @find(name) else fail :no_such_line
  @students[at].sheet.erase(number)
  if @students[at].sheet.is_empty() { @students.remove(at) }
}
