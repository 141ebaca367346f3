// The students of one connection, and whose turn it is.
import ./marks { Mark }
import ./news { News, Topic }
import ./truth { is_earned }
import ./worksheet { Refusal, Worksheet, may_write, with_line }

const max_students = 64

type Student { name: Text, sheet: Worksheet }

pub data Notice { student: Text, news: News }

// `students` is the queue for turns. Those with nothing to check keep their places, so someone who
// asks for little is usually ahead of everyone who asks for a lot.
pub type Classroom { students: List<Student> = [] }
  claim @students.size <= max_students

  // Each student has one worksheet, and so one place in the queue.
  claim every at, student in @students {
    every ahead in 0..at { @students[ahead].name != student.name }
  }

pub fn Classroom.new() -> Classroom { Classroom {} }

fn Classroom.find(self, name: Str) -> Size? {
  @students.find_where(student => student.name == name)
}

spec fn Classroom.lines_of(self, name: Str) -> [Text] {
  if @place_of(name) is some(at) { @students[at].sheet.texts() } else { [] }
}

spec fn Classroom.place_of(self, name: Str) -> Int? {
  @students.find_where(student => student.name == name)
}

// The other students, in the order of the queue and with all their work.
spec fn Classroom.all_but(self, name: Str) -> [Student] {
  if @place_of(name) is some(at) { @students.without(at) } else { @students }
}

// A student joins by writing a first line.
pub fn Classroom.write(edit self, name: Str, number: Int, text: Str) fails Refusal {
  // Nobody can jump the queue by writing.
  claim every at, student in old @students { @students[at].name == student.name }

  claim @all_but(name) == (old self).all_but(name)
  claim if fails {
    self == old self
  } else {
    @lines_of(name) == with_line((old self).lines_of(name), number, text)
  }

  // Once a student has a place, nothing that the others write can get their line refused.
  spec has_place = (old self).place_of(name) is not none or old @students.size < 64
  claim succeeds == (has_place and may_write((old self).lines_of(name), number, text))

  if @find(name) is some(at) { return @students[at].sheet.write(number, text) }
  if @students.size == max_students { fail :classroom_full }

  var sheet = Worksheet()
  sheet.write(number, text)
  @students.push(Student { name, sheet })
}

// A student leaves by erasing every line.
pub fn Classroom.erase(edit self, name: Str, number: Int) fails Refusal {
  claim @all_but(name) == (old self).all_but(name)
  claim succeeds == (1 <= number <= (old self).lines_of(name).size)
  claim if fails {
    self == old self
  } else {
    @lines_of(name) == (old self).lines_of(name)[..number - 1]
  }

  claim if succeeds {
    @place_of(name) == if number == 1 { none } else { (old self).place_of(name) }
  }

  at = @find(name) else fail :no_such_line
  @students[at].sheet.erase(number)
  if @students[at].sheet.is_empty() { @students.remove(at) }
}

pub fn Classroom.explain(edit self, name: Str, number: Int) fails Refusal {
  // Asking changes nobody's lines, and nobody's place in the queue.
  claim @all_but(name) == (old self).all_but(name)
  claim @place_of(name) == (old self).place_of(name)
  claim @lines_of(name) == (old self).lines_of(name)

  claim succeeds == (1 <= number <= (old self).lines_of(name).size)
  claim if fails {
    self == old self
  } else {
    @place_of(name) is some(at) and not @students[at].sheet.has_told(:working(number))
  }

  at = @find(name) else fail :no_such_line
  @students[at].sheet.explain(number)
}

pub fn Classroom.mark(self, name: Str, number: Int) -> Mark fails Refusal {
  claim succeeds == (1 <= number <= @lines_of(name).size)

  // The mark is for this student's own lines.
  claim if succeeds {
    is_earned(result, @lines_of(name), number)
      and @place_of(name) is some(at)
      and (result is :undecided) == @students[at].sheet.is_undecided(number)
  }

  at = @find(name) else fail :no_such_line
  @students[at].sheet.mark(number)
}

pub fn Classroom.has_work(self) -> Bool {
  claim result == not every student in @students { student.sheet.has_told_all() }

  @students.any(student => student.sheet.has_work())
}

// Gives a turn to the first student who needs one, who then goes to the back of the queue.
pub fn Classroom.take_turn(edit self, time_limit: Duration) -> Notice? {
  claim @students.size == old @students.size

  // Everyone who is waiting either has this turn, or moves up a place with their work untouched.
  claim every at, student in old @students {
    if student.sheet.has_work() {
      if (old @students)[..at].any(ahead => ahead.sheet.has_work()) {
        @students[at - 1] == student
      } else {
        @students[@students.size - 1].name == student.name
      }
    }
  }

  // The notice goes to the student who had the turn, and is true of their lines as they are now.
  claim if result is some(notice) {
    @students.last() is some(served)
      and served.name == notice.student
      and served.sheet.bears_out(notice.news)
  }

  // A turn changes nobody else, and what it finds out isn't lost.
  claim if (old @students).first_where(student => student.sheet.has_work()) is some(first) {
    served = @students[@students.size - 1]
    @students == (old self).all_but(first.name) + [served]
      and served.sheet.texts() == first.sheet.texts()
      and every topic: Topic {
        is_told_now = result is some(notice) and notice.news.topic() == topic
        served.sheet.has_told(topic) == (first.sheet.has_told(topic) or is_told_now)
      }
  } else {
    self == old self and result is none
  }

  next = try @students.find_where(student => student.sheet.has_work())
  var student = @students.remove(next)
  notice = student.sheet.take_turn(time_limit).map(news => Notice { student: student.name, news })
  @students.push(student)
  notice
}
