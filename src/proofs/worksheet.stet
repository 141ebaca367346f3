// What the verdicts that a worksheet holds say about the text of its lines.
part of worksheet

pub proof fn verdicts_are_fair(sheet: Worksheet) {
  claim every at, line in sheet.lines {
    if line.verdict is some(told) { is_true_of(:verdict(at + 1, told), sheet.texts()) }
  }

  // Only a lack of time keeps a sound line from being accepted, or a faulty one from being marked.
  claim every at, line in sheet.lines {
    if line.verdict is some(told)
        and not line.has_timed_out()
        and (at == 0 or not sheet.lines[at - 1].has_timed_out()) {
      (told is :start | :right) == is_sound(sheet.texts(), at + 1)
        and (told is :wrong | :unreadable(_)) == is_faulty(sheet.texts(), at + 1)
    }
  }
}

proof fn verdicts_account_for_marks(sheet: Worksheet) {
  claim every at, line in sheet.lines {
    if line.verdict is some(:start | :right) {
      is_sound(sheet.texts(), at + 1) and not line.has_timed_out()
    }
  }

  claim every at, line in sheet.lines {
    if finds_mistake(line.verdict) { not is_sound(sheet.texts(), at + 1) }
  }

  // Any other verdict comes of a timeout, or of a mistake in the line above.
  claim every at, line in sheet.lines {
    if line.verdict is some(:timeout | :unchecked(:above_unread)) {
      line.has_timed_out()
        or (at > 0
          and (sheet.lines[at - 1].has_timed_out()
            or sheet.lines[at - 1].verdict is none
            or finds_mistake(sheet.lines[at - 1].verdict)))
    }
  }
}
