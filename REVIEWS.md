# Reviews

## 2027-01-08, of aa4d73d

One bug was found, in the hints. No verdict, first fault or mark was wrong.

### Bug: slips in clearing the -1 of `-x` get no hint

    line ann 1 5 - x = 2
    line ann 2 x - 5 = 2

- **Right answer:** `hint ann 2 lost_minus_dividing 3-5`. The student divided every term on the left by -1 correctly, and gave the other side the wrong sign, which is just how NOTES.md defines that slip. The same step gets that hint if line 1 is written `5 - 1x = 2`, and so does `x - 5/2 = 1` after `5 - 2x = 2`. README.md says that `no_hint` means that no slip explains the line, and its limits make no exception for `-x`. A working's sound step does count -1 as the coefficient of `-x`.
- **What it did:** `no_hint ann 2`, at once. `explain ann 2` then blamed another slip: `working ann 2 slip_second 5=x+2 subtracted_backwards 3-3`.

These also get `no_hint`, and get the slip that's shown if a 1 is written after the minus:

| Line 1 | Line 2 | Slip |
|-|-|-|
| `5 - x = 2` | `5 + x = -2` | `scaled_one_term` |
| `-x = 5` | `x = 6` | `subtracted_coefficient` |
| `-x = 5` | `x = -1/5` | `divided_backwards` |
| `3 - (x + 1) = 5` | `x + 1 - 3 = 5` | `lost_minus_dividing` |

The tests' model leaves `-x` out too, so the tests agree with the program. If that's wanted, it belongs in README.md's limits.

### For the owner to decide

Each of these was seen, and most are deliberate.

- **Should a true line that can't be read make work `wrong`?** It does for `x = 1 1/2` or `x = 1,5` after `2x = 3`, for `x = 8/2 = 4` or `X = 4` after `2x = 8`, and for the en dash in `x = –4` or a no-break space, which a keyboard or a paste may put in. After `X = 4` the mark is `wrong`, though the first fault is only `unknown 2`.
- **Should a timeout have its own mark?** With `--time-limit 1ms`, work with a timed-out line is `undecided`, and waiting won't change that. This is the open question in NOTES.md. At the default limit, the slowest line that was tried took 0.6 s to read.
- **Should a closed classroom stop sooner?** README.md says that work ends with its connection, but after an ordinary close it goes on until a result can't be sent. With 29 students' enormous lines being searched, that kept a core busy for 59 s (2.5 s with one). With `STET_MEMORY=2G`, five closed classrooms of six such students got the next one `bye full` for 55 s. A reset stops the work at once.
- **Should a working blame a minus that the student never wrote?** `x = -4` after `2x = 8` gets `slip_second -8=-2x lost_minus_dividing`. README.md does call a working a guess.
- **Should `+ -` count as a minus after a term?** `2x = -4` gets `lost_minus_moving` after `5 - 2x = 1`, and `no_hint` after `5 + -2x = 1`.
- **Should one stalled command end the lesson?** A minute's silence in the middle of a command gets `bye idle`, and the app has to send every student's lines again. An app that stops reading for a minute while replies back up is cut off too.

### What was tried

All of it was on the built server.

- 144,000 random commands from 30 students at a time, sent in pieces, against a separate model in Python. It checked every reply, verdict, first fault and mark, that nothing was stale, repeated or left unsaid, the hints for a lost or flipped sign, and that each working's sound step keeps the solutions.
- About 85 steps by hand, with their hints and workings. Odd names and numbers, bytes that aren't UTF-8, and lines at and over the limits of length and depth.
- Eight kinds of enormous line, each from 29 students. Another student's verdict took at most 0.16 s, their `no_hint` 0.24 s and their working 0.84 s. A slip at the end of a line was found among 1,000 terms, and not in time among 2,000.
- Five classrooms filled to their quotas at once, with `STET_MEMORY=2G`. The server peaked at about 900 MiB, refused a sixth, and shut down in 0.2 s.
- Slow, silent, stalled, half-closed and closed connections. The two-hour idle limit wasn't waited for.

## 2027-01-08, of 10cb3de

This is a second review of the same code. One more bug was found, a small one in the hints. No verdict, first fault or mark was wrong, and every slip that was named gave the student's line.

### Bug: slips in clearing a coefficient get no hint if the whole term is in brackets

    line ann 1 (x/2) = 6
    line ann 2 x = 3

- **Right answer:** `hint ann 2 wrong_inverse`, marking that term. The student cleared the 1/2 on the left correctly, and multiplied the other side by it, which is just how NOTES.md defines that slip. The same step gets that hint after `x/2 = 6` and after `(1/2)x = 6`, and `(x/2)` is an ordinary way to type a fraction. README.md says that `no_hint` means that no slip explains the line, and its limits make no exception for brackets.
- **What it did:** `no_hint ann 2`, at once. `explain ann 2` does find the slip, but says that the student skipped the line `x/2=6`.

These also get `no_hint`, and get the slip that's shown if line 1 is written without its brackets:

| Line 1 | Line 2 | Slip | What `explain` gives |
|-|-|-|-|
| `(x/2) + (x/3) = 5` | `x + (x/3) = 10` | `scaled_one_term` | `no_working` |
| `(x/3) + 1 = 5` | `x + 1 = 15` | `scaled_one_term` | that slip |
| `4 + (-2x) = 10` | `x - 2 = 5` | `lost_minus_dividing` | that slip |
| `(x/2) = 6` | `x = 6` | `scaled_one_side` | that slip |
| `(x/2) = 6` | `x = 1/12` | `divided_backwards` | that slip |
| `(2x) = 8` | `x = 6` | `subtracted_coefficient` | that slip |

### For the owner to decide

Each of these was seen.

- **Should a slip in clearing just a denominator get a hint?** `2x + 1 = 15` after `2x/3 + 1 = 5` is a common mistake, and gets neither a hint nor a working. After `(2x)/3 + 1 = 5` it gets `scaled_one_term`. `2x = 4` after `2x/3 = 4` gets neither too, and so does `3x + 2x = 5` after `x/2 + x/3 = 5`.
- **Should a term in needless brackets count as one that can move?** `3x + 1 = 14` after `(2x + 3) + (x + 1) = 11` keeps the sign of the 3, and gets neither a hint nor a working.
- **Should a working blame a term that never moved?** `2x = 8` after `2x = 3 - 11` is a wrong subtraction, and gets `slip_second 2x+8=0 kept_sign`, which moves the number across and back again. That keeps to README.md's rules for a working.
- **Should a connection that has never sent a byte hold a place?** With `STET_MEMORY=2G`, five of them still got a real classroom `bye full` after 70 s.
- **Should the server start with too little memory for one classroom?** By README.md's sum there's no place below 400 MiB, but one classroom is let in. With `STET_MEMORY=64M`, 30 students who filled their quotas had the connection reset, with no `bye`, and the lesson was lost. So did 63 with `128M`. With `256M`, 63 fitted.
- **Should a pause of the server count against a check?** A 96,000-byte line got `timeout` when the process was suspended for 2.5 s while reading it.

### What was tried

All of it was on the built server.

- 537,000 random wrong steps against a separate Python model of all 13 slips and of workings, with nested brackets, runs of signs, tabs, `− × · ÷` and numbers of up to 199 digits. It checked each slip and its columns, that none was missed, the preference among hints and among workings, and the text of SKIPPED, which had exactly 200 characters in 531 of them. There was no difference. The model took what counts as a term and a coefficient from the program, so it couldn't have found either review's bug.
- About 130 steps by hand, and some 40 odd lines for their columns and messages. Every Unicode character in a name, a command of 300 MB, HTTP requests, and odd values of `--time-limit`.
- Searches that were interrupted again and again by edits to another line, which gave the same hint and working as quiet ones. A bracket slip was found 200 deep in 0.06 s, and among 1,000 terms in 0.6 s.
- 63 students with nearly full quotas, in four shapes. The server peaked at 181 MiB, and a 64th student's hint took at most 0.4 s. Over 93,000 random commands, many with enormous lines, memory stayed under 35 MiB.
- 50 busy classrooms at once. A short step in one of them took at most 0.7 s.
- A command that took 80 s to arrive, 75 s of packets that each ended in the middle of a command, and 20 minutes of silence. None lost its connection. The two-hour idle limit wasn't waited for.
- SIGTERM, SIGINT and SIGKILL while busy, each followed by a restart on the same port.
