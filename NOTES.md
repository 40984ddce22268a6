# Notes

## Open questions
None.

## Rules that must always hold
1. No crew is called before its rest is complete, and nobody jumps the queue: the crew called is the earliest-arrived rested crew at that terminal, and a tie goes to the lower crew number.
2. A crew's pay is the whole minutes since it arrived, less the threshold, and is never negative. Only a cancelling line is ever negative.
3. A crew is at exactly one terminal or is home. Once it's called, no terminal lists it unless the call is taken back, and nobody else has moved.
4. Every call gets one pay line, even for 0 minutes, and one cancelling line if it's taken back, which it can be only once. Each line has a number of its own, and none is changed or removed.
5. The lines that stand never pay a crew twice for the same minute.
6. Taking a call back leaves every waiting crew's place, rest and pay as if that call hadn't been made, and its two lines add up to nothing.
7. What the board has said it recorded is still there after a crash or a power cut.
8. No name typed on the board or in the list of calls, in letters, spaces, hyphens and apostrophes, with or without Enter, removes or calls a waiting crew, or takes a call back.
9. A rename changes no other terminal, and no waiting crew's arrival, rest, turn or pay. Nor does it change which terminal a call goes back to, or whether it can be taken back.
10. No two terminals ever share a name, whatever its capitals. The limit is that the Turkish ı isn't paired with I, or i with İ, so `Işık` and `IŞIK` count as different names.
11. The board lets go of a pay line only once payroll.csv has it. It never adds one to a file that isn't blank, unless that file has a row that begins with the first nine column names, with commas, and every cell that begins with a quote is closed.
12. A row of payroll.csv that isn't a line changes nothing on the board, and causes no warning of a lost board.

## Other rules
### Crews, trains and terminals
- The board keeps time by the minute, and drops the seconds. Crews that arrive in the same minute are tied.
- A typed time that the clocks showed twice means the latest one that has passed, and one that they skipped is refused.
- A crew is known by its number, so 007 and 7 are the same crew. Two crews may share a name.
- A train that finds no rested crew calls nobody, and isn't remembered. The clerk marks it again when a crew is rested.
- A new threshold applies to every later call, even of a crew that's already waiting. A new usual rest applies only to later arrivals.
- An arrival that's removed as a mistake makes no pay line, and its crew counts as home.
- A terminal's new name follows the rules for a new terminal's, but may be its own, in any capitals. The terminal moves to its place in the order of names, and its heading is selected.
- A call is later than another if its line came after, whatever the clock said.
- Taking a call back is refused at `!`, with the first reason that applies in README.md's order. Esc at the question goes back to the list, as it was.

### The screen
- Search ignores capitals and accents, and matches the typed letters in order, even with others between them.
- A name that its column would cut to fewer than 12 characters gets a row of its own, above its figures. Below 72 columns, the search puts each match's terminal above it. A heading's name is cut to leave room for its count.
- Where the list of calls is too narrow for all of its columns, the terminal and the time go on a second row, and then the line number too.
- The help wraps between words, but never between a key and its first word.

### The folder
- A damaged board.json stops the program from starting, and is left as it is. That includes one that has more than 500 calls.
- A named pipe or a device in place of payroll.csv or board.json counts as a file that can't be read or written.
- If the board's folder is moved or replaced while it's open, changes are refused until that folder is back. Start the board again to use the new one.

### Sending to payroll
- If payroll.csv can't be written, the call stands. Its line is kept with the board, a warning stays on the screen, and the line is tried again every 5 seconds and at each start. Quitting in that state exits with 1.
- A payroll.csv counts as blank at a send if it has only Unicode's white space and byte-order marks, in UTF-8, or in UTF-16 that begins with its mark.
- To decide whether a line can be added, only commas divide cells, and any line ending ends a row. A quoted cell runs to the next quote that isn't doubled, even on a later row, and may have text after that. The nine names have to be whole cells, with no capitals or spaces, and a byte-order mark is skipped only at the start of the file.
- The check for missing lines follows every try at a send, even one that fails, and covers calls that were taken back.

### Reading payroll.csv back
- payroll.csv is read with commas, semicolons or tabs, and any line ending. A line break inside a quoted cell doesn't end its row. A file that isn't blank, but has neither the board's header nor a whole pay line, counts as one that can't be read.
- If payroll.csv is there but can't be read, the program starts with a warning, or doesn't start if board.json is gone. A payroll.csv that isn't there gives no warning.
- Once a start has found missed lines, the clerk is told at every start until they next change the board.
- A missed line counts as a call, unless it cancels one or is cancelled, and its crew is home unless it arrived later. It's a later call of the crew with its number, even if its name differs or the rest of it can't be read.
- A line cancels a call if its tenth cell is `cancels` and that call's number, it has that call's crew number, and its held minutes aren't above 0.
- If a start finds that several of one crew's listed calls were cancelled, the crew goes back to the stay of the one that was cancelled last.
