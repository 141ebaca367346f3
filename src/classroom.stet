// The students of one connection, and whose turn it is.
import ./worksheet { News, Refusal, Worksheet }

const max_students = 64

type Student { name: Text, sheet: Worksheet }

pub data Notice { student: Text, news: News }

// `students` is the queue for turns. Those with nothing to check keep their places, so someone who
// asks for little is usually ahead of everyone who asks for a lot.
pub type Classroom { students: List<Student> = [] }
  claim @students.size <= max_students

pub fn Classroom.new() -> Classroom { Classroom {} }

fn Classroom.find(self, name: Str) -> Size? {
  @students.find_where(student => student.name == name)
}

// A student joins by writing a first line.
pub fn Classroom.write(edit self, name: Str, number: Int, text: Str) fails Refusal {
  // Nobody can jump the queue by writing.
  claim every at, student in old @students { @students[at].name == student.name }

  if @find(name) is some(at) { return @students[at].sheet.write(number, text) }
  if @students.size == max_students { fail :classroom_full }

  var sheet = Worksheet()
  sheet.write(number, text)
  @students.push(Student { name, sheet })
}

// A student leaves by erasing every line.
pub fn Classroom.erase(edit self, name: Str, number: Int) fails Refusal {
  at = @find(name) else fail :no_such_line
  @students[at].sheet.erase(number)
  if @students[at].sheet.is_empty() { @students.remove(at) }
}

pub fn Classroom.has_work(self) -> Bool {
  claim result == not every student in @students { student.sheet.has_told_all() }

  @students.any(student => student.sheet.has_work())
}

// Gives a turn to the first student who needs one, who then goes to the back of the queue.
pub fn Classroom.take_turn(edit self, time_limit: Duration) -> Notice? {
  claim @students.size == old @students.size

  // Everyone who is waiting either has this turn, or moves up a place with their work untouched.
  claim every at, student in old @students {
    if student.sheet.has_work() {
      if (old @students)[..at].any(ahead => ahead.sheet.has_work()) {
        @students[at - 1] == student
      } else {
        @students[@students.size - 1].name == student.name
      }
    }
  }

  // The notice goes to the student who had the turn, and is true of their lines as they are now.
  claim if result is some(notice) {
    @students.last() is some(served)
      and served.name == notice.student
      and served.sheet.bears_out(notice.news)
  }

  next = try @students.find_where(student => student.sheet.has_work())
  var student = @students.remove(next)
  notice = student.sheet.take_turn(time_limit).map(news => Notice { student: student.name, news })
  @students.push(student)
  notice
}
