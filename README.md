# Algebra Steps for Thirty

A classroom server that checks students' steps in solving linear equations. It says whether each line has the same solutions as the one above, finds each student's first faulty line, and offers a hint when a common slip explains a wrong step. Students take turns of about half a millisecond, so one enormous expression doesn't hold up the class.

    stet build
    tmp/main --listen 127.0.0.1:7030

`--time-limit` is how much of the server's time one check may use, not counting its waits for a turn. The default is `2s`, and the search for a hint gets as much again.

Connect with any TCP client, and send the lines marked `>`:

    > line ann 1 2x + 3 = 11
    ok ann 1
    start ann 1
    first_fault ann none
    > line ann 2 2x = 14
    ok ann 2
    wrong ann 2
    first_fault ann 2
    hint ann 2 kept_sign 4-6 Did you move this term across without changing its sign?
    > line ann 2 x + 3/2 = 5.5
    ok ann 2
    right ann 2
    first_fault ann none

## Protocol

One connection is one classroom, which no other connection can see, and which is forgotten when it closes. There's no sign-in or encryption. Messages are lines of UTF-8, with single spaces between fields. A student's name is 1 to 64 bytes, with no spaces or control characters.

| Command | Meaning |
|-|-|
| `line STUDENT N EQUATION` | Adds the student's next line, counting from 1, or rewrites line N. A rewrite cancels the old checks and hints of lines N and N + 1, and both get new verdicts. |
| `erase STUDENT N` | Erases line N and all below it. Erasing line 1 removes the student, who can then start a new problem. |

Each command gets one answer, in order: `ok STUDENT N`, `refused STUDENT N REASON`, or `bad …` if it wasn't understood. Only `ok` changes anything, and every message after it is about the lines as they now are.

| Reason | Meaning |
|-|-|
| `no_such_line` | N would leave a gap, or there's no such line to erase. |
| `line_too_long` | An equation may have 100,000 bytes. |
| `worksheet_full` | A student may have 200 lines, and 500,000 bytes in all. |
| `classroom_full` | A classroom may have 64 students. |

Results are sent as they're ready, so the app has to keep reading.

| Result | Meaning |
|-|-|
| `start STUDENT 1` | The first line is a linear equation. |
| `right STUDENT N`, `wrong STUDENT N` | The line has the same solutions as the one above, or it hasn't. |
| `unreadable STUDENT N COLUMN MESSAGE` | The line couldn't be read as a linear equation. |
| `timeout STUDENT N` | The check ran out of time. Sending the line again starts a new one. |
| `unchecked STUDENT N MESSAGE` | The line above is unreadable, timed out or has a different unknown. |
| `hint STUDENT N SLIP FIRST-LAST QUESTION` | Making SLIP at those columns of the line **above** gives wrong line N. A slip that gives it as written is named ahead of one that gives it with its sides swapped. [src/slips.stet](src/slips.stet) lists the slips. |
| `no_hint STUDENT N` | No slip explains wrong line N, or none was found in time. |
| `first_fault STUDENT N` | Line N is the first that's wrong or unreadable. In place of N, `none` means that all are sound, and `unknown N` that they're sound down to a line N that couldn't be checked. |
| `bye idle`, `bye full`, `bye shutdown` | The server is closing the connection. A classroom may be silent for two hours. |

Columns count characters, from 1.

An equation has one unknown (any letter, a to z or A to Z), whole numbers and decimals, `+ - * /` (or `− × · ÷`), and round brackets up to 200 deep. `2x` and `2(x + 1)` are products. All arithmetic is exact.

## What's proved, and what's tested

Proved:
- Adding, negating, multiplying and dividing linear expressions is exact.
- Once two lines have been read as equations in the same unknown, the step is right if exactly the same fractions solve both, and wrong otherwise. Reading the text is only tested.
- A line whose reading has timed out is marked neither right nor wrong, and nor is the line below it. Keeping the time is only tested.
- At each turn, every waiting student in the classroom either has that turn or moves up the queue, and writing doesn't change anyone's place. That turns are short is only tested. One step on the largest numbers can take several milliseconds.
- Rewriting a line starts it afresh, and no verdict or search for a hint outlives the lines that it was about.
- The line that's named as the first fault is wrong or unreadable, and every line above it was accepted.

Checked on every call: a slip is named only after it has been made on the line above, and the result has been read and compared with the student's line, side by side. That each slip does what its name says and no more, and which one is named when several fit, is only tested, against the plain model in src/model.tests.

The protocol, the quotas and shutting down are only tested. test/run.py also runs the built server at full size, and compares its verdicts with Python's fractions.
