# Algebra Steps for Thirty

This is a server for a class that's learning to solve linear equations. The students work line by line in a classroom app, which sends every line to the server over one TCP connection.

The server says whether each line has the same solutions as the one above, whatever method the student used, and finds each student's first faulty line. When a common [slip](#slips) explains a wrong step, it offers a hint. If none does, the app can ask for a [working](#workings), which shows a line that the student may have skipped. The server also [marks](#marks) work that's handed in. Students take turns of about half a millisecond, so one enormous expression doesn't hold up the class.

## Running it

Build the server and start it:

    stet build
    tmp/main --listen 127.0.0.1:7030

In another terminal, connect with any TCP client, such as `nc 127.0.0.1 7030`. If you have none, bash can be one:

    bash -c 'exec 3<>/dev/tcp/127.0.0.1/7030; cat <&3 & cat >&3; kill $!'

Type the lines that are marked `>` one at a time, without that mark. The other lines are the server's replies. Here a student called ann gets her second line wrong twice, and then mends it.

    > line ann 1 2x + 3 = 11
    ok ann 1
    start ann 1
    first_fault ann none
    > line ann 2 2x = 14
    ok ann 2
    wrong ann 2
    first_fault ann 2
    hint ann 2 kept_sign 4-6 Did you move this term across without changing its sign?
    > line ann 2 x = 7
    ok ann 2
    wrong ann 2
    first_fault ann 2
    no_hint ann 2
    > explain ann 2
    ok ann 2
    working ann 2 slip_first 2x=14 kept_sign 4-6 Did you move this term across without changing its sign?
    > line ann 2 x + 3/2 = 5.5
    ok ann 2
    right ann 2
    first_fault ann none
    > mark ann 2
    marked ann 2 unfinished

The option `--time-limit` sets how much of the server's time one check may use, not counting its waits for a turn. The default is `2s`, and each search for a hint or a working gets as much again.

## Slips

The server knows thirteen slips. The last six are made in clearing a [coefficient](#coefficients).

| Slip | What the student does | Line above | Student's line |
|-|-|-|-|
| `partial_bracket` | Applies what's outside a bracket to only part of it. | `2(x + 3) = 10` | `2x + 3 = 10` |
| `lost_minus` | Loses a minus sign. | `3x - 5 = 7` | `3x + 5 = 7` |
| `flipped_plus` | Gives the term after a plus the wrong sign. | `-2(x + 3) = 8` | `-2x + 6 = 8` |
| `kept_sign` | Moves a term across without changing its sign. | `2x + 3 = 11` | `2x = 14` |
| `dropped_term` | Takes a term away from only one side. | `2x + 3 = 11` | `2x = 11` |
| `lost_minus_moving` | Moves a term across, and loses the minus that came after it. | `5 - 2x = 11` | `2x = 6` |
| `subtracted_backwards` | Moves a term across, and subtracts the wrong way round. | `2x + 7 = 3` | `2x = 4` |
| `lost_minus_dividing` | Loses a minus in dividing by the coefficient. | `-2x = 6` | `x = 3` |
| `wrong_inverse` | Mixes up multiplying and dividing. | `x/2 = 6` | `x = 3` |
| `subtracted_coefficient` | Subtracts the coefficient instead of dividing by it. | `3x = 12` | `x = 9` |
| `divided_backwards` | Divides the wrong way round. | `3x = 2` | `x = 3/2` |
| `scaled_one_side` | Multiplies or divides only one side. | `2x + 4 = 10` | `x + 2 = 10` |
| `scaled_one_term` | Multiplies or divides one term and the other side, but not the remaining terms. | `x/2 + 3 = 5` | `x + 3 = 10` |

## Protocol

One connection is one classroom, which no other connection can see, and which is forgotten when it closes. There's no sign-in or encryption. Messages are lines of UTF-8, with single spaces between fields. A student's name is 1 to 64 bytes, with no spaces or control characters.

| Command | Meaning |
|-|-|
| `line STUDENT N EQUATION` | Adds the student's next line, counting from 1, or rewrites line N. A rewrite cancels the old checks and hints of lines N and N + 1, and both get new verdicts. |
| `erase STUDENT N` | Erases line N and all below it. Erasing line 1 removes the student, who can then start a new problem. |
| `explain STUDENT N` | Asks for line N's [working](#workings). It changes no line. |
| `mark STUDENT N` | Asks for the [mark](#marks) of lines 1 to N. It changes no line, and causes or cancels no result. |

Each command gets one answer, in order: `ok STUDENT N` (or for `mark`, `marked STUDENT N MARK`), `refused STUDENT N REASON`, or `bad …` if it wasn't understood. Only `ok` changes anything, and every message after it is about the lines as they now are.

| Reason | Meaning |
|-|-|
| `no_such_line` | N would leave a gap, or there's no such line to erase, explain or mark. |
| `line_too_long` | An equation may have 100,000 bytes. |
| `worksheet_full` | A student may have 200 lines, and 500,000 bytes in all. |
| `classroom_full` | A classroom may have 64 students. |

Results are sent as they're ready, so the app has to keep reading.

| Result | Meaning |
|-|-|
| `start STUDENT 1` | The first line is a linear equation. |
| `right STUDENT N`, `wrong STUDENT N` | The line has the same solutions as the one above, or it hasn't. |
| `unreadable STUDENT N COLUMN MESSAGE` | The line couldn't be read as a linear equation. |
| `timeout STUDENT N` | The check ran out of time. Sending the line again starts a new one. |
| `unchecked STUDENT N MESSAGE` | The line above is unreadable, timed out or has a different unknown. |
| `hint STUDENT N SLIP FIRST-LAST QUESTION` | Making that [slip](#slips) at those columns of the line **above** gives wrong line N. A slip that gives it as written is named ahead of one that gives it with its sides swapped. |
| `no_hint STUDENT N` | No slip explains wrong line N, or none was found in time. |
| `working STUDENT N ORDER SKIPPED SLIP FIRST-LAST QUESTION` | One slip and one sound step lead from the line above to line N, by way of the line SKIPPED. |
| `no_working STUDENT N` | Line N isn't a wrong line that got `no_hint`, or it has no working, or none was found in time. |
| `first_fault STUDENT N` | Line N is the first that's wrong or unreadable. In place of N, `none` means that all are sound, and `unknown N` that they're sound down to a line N that couldn't be checked. |
| `busy` | The app has closed its sending side, and results are still to come. The app ignores this. It's sent at most once a second, to find out whether the app is still there. |
| `bye idle`, `bye full`, `bye shutdown` | The server is closing the connection. A classroom may be silent for two hours. |

Columns count characters, from 1.

An equation has one unknown (any letter, a to z or A to Z), whole numbers and decimals, `+ - * /` (or `− × · ÷`), and round brackets up to 200 deep. Within an equation, an en dash (U+2013) also counts as `-`, and a no-break space (U+00A0) as a space. `2x` and `2(x + 1)` are products. All arithmetic is exact.

## Marks

A mark goes by the verdicts that lines 1 to N have at that moment. It ignores the lines below, and doesn't wait for hints or workings. MARK is the first of these that fits:

| Mark | Meaning |
|-|-|
| `undecided` | One of the lines is still due its verdict. The app can ask again later. |
| `solved` | Each line got `start` or `right`, and line N is an answer. |
| `unfinished` | Each line got `start` or `right`, but line N isn't an answer. |
| `wrong` | One of the lines is wrong or unreadable, or has a different unknown from the line above. |
| `undecided` | One of the lines got `timeout`, which never makes work wrong. The app has to send that line again before the mark can be decided. |

**An answer** has a plain number on one side. Its other side is the unknown alone, or another plain number, since a problem can end at `1 = 3` or `0 = 0`.

**A plain number** is a whole number, a decimal, or one whole number over another, with at most one minus, which goes in front. A fraction needn't be in lowest terms. Spaces don't matter, `−` and an en dash count as `-`, and `÷` as `/`. A plus sign or a bracket makes it not plain. So `y = -6/4` and `-1.5 = y` are answers, and `-y = 3/2`, `y = 3/-2` and `y = -4.5/3` aren't.

## Coefficients

For the six slips that are made in clearing a coefficient, a hint or a working marks the whole term, with its signs and brackets. The terms of each side have these coefficients:

| Term | Coefficient | Example |
|-|-|-|
| The unknown, or a bracket that holds it, with other factors | All the rest of the term | `-2x/3` has -2/3, which leaves `x`. |
| Just the unknown or such a bracket, with signs that come to a minus | -1 | `-(x + 1)` has -1, which leaves `(x + 1)`. A bare `x` has none. |
| One that has a coefficient and ends in a division | Also one over that last divisor | `-2x/3` has 1/3, which leaves `-2x`. |
| One that's all in brackets after its signs, if they hold just one term | Also those that it would have without them | `-((2x))` has -2 as well as -1. |

## Workings

A working gets from the line above to line N, side for side or with the sides swapped, by one slip and one sound step. **It's a guess,** which can fit an arithmetic error by chance. Two slips, or two sound steps, aren't looked for.

- With ORDER `slip_first`, the slip is made at those columns of the line above and gives SKIPPED, side for side. With `slip_second`, the sound step gives SKIPPED, and the slip is made at those columns of SKIPPED.
- A sound step simplifies each side to an x term and a number. It may then move one of those across, move one side's x term and the other's number across, or divide both sides by a coefficient of x that isn't 0.
- SKIPPED has no spaces, and uses the letter of the line above. Each side has its x term and then its number, in lowest terms and leaving out either that's 0, as in `-3x/2+5/4=x/3-2` and `-x=0`. A working doesn't count if that takes over 200 characters.
- Of several workings, one that ends at line N as written is preferred. Then come `partial_bracket`, `kept_sign` and any other slip, in that order, and then `slip_first`. If time runs out, the best so far is sent.
- The search uses the student's turns, and waits while any of their verdicts or hints is due. Requests for a line that's still awaiting its result share that result, and asking after it was sent gets another.
- Rewriting line N or the one above, or erasing line N, cancels the request, and nothing is sent for it.

## Limits

- The server speaks only the protocol above, and an equation has at most one unknown.
- A slip reproduces a line when each side simplifies to the same expression, with the sides either way round. Having the same solution isn't enough, so a line with two slips, or a slip and a further step, gets no hint. The second may have a working.
- No [coefficients](#coefficients) are looked for but those above, and only one is cleared at a time. So there's no hint for `2x + 1 = 15` after `(2/3)x + 1 = 5`, for `x = 8/3` after `(2x)/3 = 4`, or for `3x + 2x = 5` after `x/2 + x/3 = 5`.
- No slip divides by a coefficient of 0, so `x = 0` after `0x = 5` gets no hint. Nor does `x = 4` after `x/2 = 6`.
- A mixed number (`1 1/2`), a decimal comma (`1,5`) or a second equals sign (`x = 8/2 = 4`) is unreadable, and makes work `wrong`.
- A line that isn't linear is unreadable, and can be the first fault, even if it's true, like `3 = 6/x` after `3x = 6`.
- There's no sign-in, so the server is for a network whose callers are trusted. Memory limits the number of classrooms: each counts as 200 MiB, and together they get half of the limit, which is `STET_MEMORY` or else the container's or the machine's memory. So `STET_MEMORY=2G` gives five places. One caller on the same machine or a private network can hold them all, for two hours with each command, and its next classroom then gets `bye full`. A couple of spare places are kept for addresses that have none.
- With under 400 MiB, one classroom is still let in, and may be cut off if it runs out of memory.
- A minute's stall in the middle of a command closes the classroom, and a connection that never sends anything holds a place.
- Work ends with its connection, so an app that reconnects sends its lines again. A closed classroom stops working and gives up its place within five seconds, and usually two.

## What's proved, and what's tested

`stet prove --thorough` proves the code's claims for every input, and `stet test --thorough --scripts` runs its tests.

The proofs are about a classroom's lines and results. The connection is only tested. That includes getting from a command's bytes to what it asks for, the wording and order of what's sent back, and waiting, timing out, noticing a close and shutting down.

The proofs don't rule out a panic, which would close that classroom. Indexes and overflows are checked at run time, and the tests try some 57,000 odd lines in search of one.

### Reading a line

It's proved that a line means what the grammar in [src/grammar.stet](src/grammar.stet) says, that it's called unreadable only if the grammar rejects it, and that the arithmetic is exact.

It's only tested that the grammar is the notation used at school, that an unreadable line gets the right column and message, and that every result is the same whichever minus signs and spaces are typed.

### Verdicts and the first fault

It's proved that a step between two equations in the same unknown is right if exactly the same fractions solve both, and wrong otherwise, unless either ran out of time. The line that's named as the first fault is proved to be wrong or unreadable, and every line above it to be sound. After `first_fault STUDENT none`, all the lines are sound.

It's only tested that `unchecked` gives the right reason, and that the first fault is sent as soon as it's known.

### Running out of time

It's proved that a line that got `timeout` gets neither `right` nor `wrong`, and nor does the line below it. It's also proved that a check, or a search for a hint, runs out of time only when the time counted against it reaches its limit.

It's only tested that this limit is the one set by `--time-limit`, that the time is counted correctly, that work stops when it's up, and that a search for a working gets its whole time.

### Giving hints

It's proved that only a wrong line gets a hint, and that making the named slip at those columns of the line above gives the student's line, as written or with the sides swapped. That holds even if the search runs out of time. A search that ends in time is proved to name a slip if one fits at any of the places where the server looks, and to name one that needs the sides swapped only if none gives the line as written.

For hints and workings alike, the proofs take a slip to be whatever [src/slips.stet](src/slips.stet) does. So it's only tested that each slip does what its name says and no more, and is made only where it makes sense. That includes the rule that `partial_bracket` misses just one factor on one part of a bracket. It's also only tested that the server looks at the right signs, terms, coefficients and factors, that it names the first of two equally good slips, and that it still sends a swapped one if time runs out.

### Showing workings

It's proved that only a wrong line gets a working, and only when none of the student's verdicts or hints is due. One of its steps is proved to keep the solutions, and the other to be the named slip, at those columns, even if the search runs out of time. That proof relies on a check that's made on every call, which reads SKIPPED back.

It's only tested that a working is found if there is one, that the preferred one is sent, that its sound step is one of those listed, that SKIPPED is written as described, and that a line with a hint gets no working.

### Marking

It's proved that work gets the mark that the [table of marks](#marks) gives it. So it's `solved` only if line N is an answer and has the same solutions as line 1, and `wrong` only for a real mistake. A mark is refused just when the line isn't there, and working it out changes nothing.

It's only tested that what src/grammar.stet calls an answer is what's described above, and that a mark takes no longer for an enormous line.

### Leaving nothing unsaid

It's proved that a classroom's work isn't done until every line has had its verdict, every wrong line its hint or `no_hint`, and every student their first fault, each once since the last edit that touched it. Each line that was asked about also has to have had its `working` or `no_working`, unless an edit canceled the request.

It's only tested that the work comes to an end, and that it carries on while the app is silent and after the app has closed its sending side.

### Editing lines

It's proved that a write or an erase is accepted just when the table of reasons allows it, and that `explain` is accepted just when the line is there, and changes no line. An edit is proved to change only the lines that it names, and to cancel the checks, hints and requests of just those lines and the one below a rewrite. It leaves other students' work untouched.

It's only tested that a refusal gives the right reason.

### Taking turns

It's proved that each student has one place in the queue, and that no command changes the order of those who stay. At each turn, every waiting student either has that turn or moves up.

It's only tested that turns are short, however many brackets a line has or workings are asked for, that enormous numbers use them up sooner, and that classrooms give way to each other. It's also only tested that a backlog of commands is read promptly, and stops no check.

### Using memory

It's proved that a student never has more than one line that's half read, one slip that's half tried on a line of theirs, and one search for a working.

It's only tested that a busy classroom fits in the 200 MiB that it counts as, and that a student who rewrites deeply bracketed lines fits in 8 MiB.

### How the tests work

Slips, workings and answers are tested on lines that were worked by hand, and against simpler models. The scripts in test/ run the built server in real time, on lines of the greatest length. They compare its verdicts with Python's fractions, fail if a short line waits too long beside 29 enormous lines or searches, and check that a closed classroom frees its place within five seconds.
