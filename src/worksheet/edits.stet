// The commands that change a worksheet, and what each of them cancels.
part of worksheet

pub spec fn with_line(texts: [Text], number: Int, text: Text) -> [Text] {
  if 1 <= number <= texts.size { texts.with_item_at(number - 1, text) } else { texts + [text] }
}

// The quotas are written out as README.md gives them, so that a slip in a constant is noticed.
pub spec fn may_write(texts: [Text], number: Int, text: Str) -> Bool {
  replaced_size = if 1 <= number <= texts.size { texts[number - 1].size } else { 0 }
  1 <= number <= min(texts.size + 1, 200)
    and text.size <= 100_000
    and texts.sum(line => line.size) - replaced_size + text.size <= 500_000
}

// Rewrites a line, or adds the one after the last.
pub fn Worksheet.write(edit self, number: Int, text: Str) fails Refusal {
  claim if fails { self == old self }
  claim if succeeds { @lines[number - 1] == Line(text) }
  claim succeeds == may_write((old self).texts(), number, text)
  claim if succeeds { @texts() == with_line((old self).texts(), number, text) }

  // The line below loses only its verdict and its search, and the others lose nothing.
  claim if succeeds {
    every at, line in old @lines {
      if at == number {
        @lines[at] == line.without_verdict()
      } else {
        at == number - 1 or @lines[at] == line
      }
    }
  }

  claim if succeeds {
    every topic: Topic {
      is_elsewhere = topic is :verdict(other) | :hint(other) | :working(other)
        and not number <= other <= number + 1
      is_canceled = topic is :working(asked) and number <= asked <= number + 1
      @has_told(topic) == (((old self).has_told(topic) and is_elsewhere) or is_canceled)
    }
  }

  if not 1 <= number <= @lines.size + 1 { fail :no_such_line }
  if text.size > max_line_size { fail :line_too_long }

  at = number - 1
  kept_size = @lines.sum(line => line.text.size) - (@lines.get(at)?.text.size else 0)
  if number > max_lines or kept_size + text.size > max_total_size { fail :worksheet_full }

  @requests.remove(number, number + 1)
  if at == @lines.size { @lines.push(Line(text)) } else { @lines[at] = Line(text) }
  if edit @lines.get(at + 1) is some(below) { below.forget_verdict() }

  @owes_first_fault = true
}

// Erases a line and all those below it.
pub fn Worksheet.erase(edit self, number: Int) fails Refusal {
  claim if fails { self == old self }
  claim succeeds == (1 <= number <= old @lines.size)
  claim if succeeds { @lines == (old @lines)[..number - 1] }
  claim if succeeds {
    every topic: Topic {
      is_above = topic is :verdict(other) | :hint(other) | :working(other) and other < number
      is_canceled = topic is :working(asked) and asked >= number
      @has_told(topic) == (((old self).has_told(topic) and is_above) or is_canceled)
    }
  }

  if not 1 <= number <= @lines.size { fail :no_such_line }
  @requests.remove(number, @lines.size)
  @lines.truncate(number - 1)
  @owes_first_fault = true
}

// Asks for a line's working.
pub fn Worksheet.explain(edit self, number: Int) fails Refusal {
  claim if fails { self == old self }
  claim succeeds == (1 <= number <= old @lines.size)
  claim @lines == old @lines and @texts() == (old self).texts()
  claim if succeeds {
    every topic: Topic {
      @has_told(topic) == ((old self).has_told(topic) and topic != :working(number))
    }
  }

  if not 1 <= number <= @lines.size { fail :no_such_line }
  @requests.add(number)
}
