# Notes

## Rules that must always hold
1. If my step keeps the same solutions, it's accepted, whatever method I used. If it doesn't, it isn't.
2. I'm told of a slip only if making that one slip at the place that's marked, and nothing else, gives the line that I wrote, or in a working, that step's line. So I'm told that I missed part of a bracket only if just one factor missed just one part of it.
3. If a slip explains my line as I wrote it, and the search has time to finish, I'm never sent to one that needs my sides swapped. I'm sent to one of those if no better slip is found, even when time runs out after it was found.
4. If I write out a working that I'm shown, one of its two steps keeps the solutions, and the other is the slip that was named.
5. If the check of my line runs out of time, my line isn't marked wrong.
6. Nobody else holds me up, however enormous their expressions are, however many brackets those have, and however many workings they ask for, on whatever lines. Nobody gets two turns while I wait for one.
7. Once I rewrite a line, I hear nothing more about what it used to say.
8. The line that I'm told is my first faulty one is faulty, and every line above it is sound.
9. I'm marked `solved` only if my line is an answer, and has the same solutions as my first line.
10. Asking for a mark changes no line, and causes or cancels no other result.
11. My line gets the same results whichever of the three minus signs or the two spaces I type.
12. A classroom that has closed doesn't keep mine out for more than a few seconds.

## Other rules

### Lines and verdicts
- Products and quotients go from left to right, so `1/2x` is half of x.
- `x2` is unreadable, as are powers, and products or quotients that aren't linear, even if they would cancel later.
- `x` and `X` are different unknowns.
- A number that's written with a point is a decimal, even `2.` or `4.0`. So `x = 2.` is an answer, and `x = 4.0/2` isn't.
- The limits on size count the bytes that were sent, so `−` and an en dash use three, and a no-break space two.
- Two equations with no solution have the same solutions, and so do two that every number solves.
- A line is compared only with the one just above it, so a sound step from a wrong line is right.

### Slips in clearing a coefficient
- In `lost_minus_dividing`, `wrong_inverse` and `divided_backwards`, every term of the side that holds the coefficient is divided by it correctly. Only the other side is wrong: it gets the wrong sign, is multiplied by the coefficient, or is divided into it.
- `lost_minus_dividing` needs the coefficient that's cleared, or the other side, to be negative once it's simplified, like `4 - 10` or `-2x - 1`. `-4 + 10` and `-x + 8` aren't, and nor is the 1/3 of `-x/3`.
- A last divisor includes any signs after its division sign, so clearing it from `2x/-3` divides by -1/3 and leaves `2x`.

### Slips in multiplying out a bracket
- For `partial_bracket`, all that stands before a bracket in the term that it's directly in is one factor, and all that stands after it is another. One of them is applied only to the terms ahead of a sign that separates two terms in the bracket, or only to those from that sign on, and the other to every term. The hint marks that sign.
- A minus that starts the bracket's term is missed along with the factor before the bracket, or applied to every term. It's never missed along with the factor after the bracket.
- If a term starts with several signs, the first minus among them is the one that starts it, even after a plus, and any later one is part of the factor. So `5 - 2x - 3` is `partial_bracket` after `5 + -2(x + 3)`, though not after `5 + (-2)(x + 3)`.
- `partial_bracket` is never named for a bracket that divides, as in `x/(2 + 3)`, since it can't be multiplied out.

### Which slip is named
- Of the slips that rule 3 doesn't choose between, the first that's found is named. So `partial_bracket` is named ahead of `lost_minus` or `flipped_plus` at the same sign.
- A term's coefficients are tried one after another, each with all six slips: any -1 before a bracket, then the whole coefficient, and then one over the last divisor.

### The order of work
- Commands are read in the order they were sent, and while any are waiting they get about half of the classroom's time.
- A student's lines are checked from the top, and their hints wait until all of their verdicts are out. So a wrong line's verdict stands if the search for its hint runs out of time.
- A line that's half read when one above it is rewritten is read again from its start, with its whole time limit.
- The first fault is sent after a change as soon as it's known, which may be before the changed line's verdict. Several quick changes may share one report.
- A student's requests for workings are answered one at a time, in the order they were made. A repeated request keeps the place of the one that it shares.
- A search for a working tries the sound step first and the slip second before it tries them the other way round, so a very long line above may get a `slip_second` working when time runs out.
- A line that got `no_hint` for lack of time can have a working whose sound step only simplifies.

### The connection
- An app that closes only its sending side still gets its results, though a last command with no line ending is dropped. A shutdown drops unfinished checks.
- A minute's stall in the middle of a command doesn't close the classroom if that command has already been answered for being too long.
