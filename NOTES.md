# Notes

## Open questions
- SPEC.md gives no protocol. The server speaks lines of text, which README.md describes.
- Can an equation have several unknowns? For now it has at most one, which may be any letter.
- Should work outlive the connection? For now it doesn't, and an app that reconnects sends its lines again.

## Rules that must always hold
1. If my step keeps the same solutions, it's accepted, whatever method I used. If it doesn't, it isn't.
2. I'm only told that I made a slip if making that slip on the line above gives the line that I wrote.
3. If the check of my line runs out of time, my line isn't marked wrong.
4. Someone else's enormous expression doesn't hold me up. Nobody gets two turns while I wait for one.
5. Once I rewrite a line, I hear nothing more about what it used to say.
6. The line that I'm told is my first faulty one is faulty, and every line above it is sound.
