# Notes

## Open questions
None.

## Rules that must always hold
1. No crew is called before its rest is complete.
2. Nobody jumps the queue: the crew called is the earliest-arrived rested crew at that terminal, and a tie goes to the lower crew number.
3. A crew's pay is the whole minutes since it arrived, less the threshold, and is never negative.
4. A crew is at exactly one terminal or is home. Once it's called, no terminal lists it unless the call is taken back, and nobody else has moved.
5. Every call gets one pay line, and every call that's taken back gets one cancelling line, each with a number of its own. No line is changed or removed.
6. What the board has said it recorded is still there after a crash or a power cut.
7. No name typed on the board or in the list of calls, in letters, spaces, hyphens and apostrophes, with or without Enter, removes or calls a waiting crew, or takes a call back.
8. A row of payroll.csv that isn't a line changes nothing on the board, and causes no warning of a lost board.
9. Taking a call back leaves every waiting crew's place, rest and pay as if that call hadn't been made, and its two lines add up to nothing.
10. No call is cancelled twice, and the lines that stand never pay a crew twice for the same minute. Only a cancelling line is ever negative.
11. A rename changes no waiting crew's arrival, rest, turn or pay, and changes no other terminal.
12. No two terminals ever share a name, whatever its capitals.
13. The board lets go of a pay line only once payroll.csv has it. It never adds one to a file that isn't blank, unless that file has a row that begins with the first nine column names, with commas, and every cell that begins with a quote is closed.
14. No rename changes which terminal a call goes back to, or whether it can be taken back.

## Other rules
- The board keeps time by the minute, and drops the seconds. Crews that arrive in the same minute are tied.
- Each arrival has its own rest, which starts as the office's usual one. Pay is a number of minutes, and payroll prices it.
- An arrival can't be in the future, more than 30 days back, or before that crew's last call that stands. The 30 days count even for one that's typed again after a removal or a lost board.
- Times on the board are in the computer's time zone. A typed time that the clocks showed twice means the latest one that has passed, and one that they skipped is refused.
- A crew is known by its number, so 007 and 7 are the same crew. Two crews may share a name.
- A train that finds no rested crew calls nobody, and isn't remembered. The clerk marks it again when a crew is rested.
- A change that can't be saved isn't made, and the board says so. A damaged board.json stops the program from starting, and is left as it is. That includes one whose `line_count` is below the number of an unsent line or a listed call, that has two unsent lines with one number, or whose calls are more than 500, have their lines out of order, or pay a crew twice for the same time.
- At a start, a line in payroll.csv with a higher number than the board has given out counts as a call, unless it cancels one or is cancelled: numbering goes on after it, its crew is home unless it arrived later, and the clerk is told at every start until they next change the board. If the line's times can't be read, a waiting crew with its crew number and name, whatever the capitals, is home. If board.json is gone and payroll.csv is there but can't be read, the program doesn't start. If board.json is there, it starts with a warning. A payroll.csv that's missing gives no warning.
- A line cancels a call if its tenth cell is `cancels` and that call's number, it has that call's crew number, and its held minutes aren't above 0. A negative line whose note was wiped counts as a call.
- If a start finds that several of one crew's listed calls were cancelled, the crew goes back to the stay of the one that was cancelled last.
- A missed line is a later call of the crew with its number, even if its name differs or the rest of it can't be read. Missed calls aren't listed, but they count towards the last 500.
- payroll.csv is read with commas, semicolons or tabs, and any line ending. A line break inside a quoted cell doesn't end its row. A file that isn't blank, but has neither the board's header nor a whole pay line, counts as one that can't be read. The board's own lines always have commas.
- To decide whether a line can be added, only commas divide cells, and any line ending ends a row. A quoted cell runs to the next quote that isn't doubled, even on a later row, and may have text after that. The nine names have to be whole cells, with no capitals or spaces, and a byte-order mark is skipped only at the start of the file.
- If a file that can't be added to has some of the unsent lines, those count as sent, and the others wait.
- The check for missing lines follows every try at a send, even one that fails, and covers calls that were taken back. If it can't read payroll.csv, the warning stays as it was. The warning isn't saved, so a start has only its own check to go by.
- A payroll.csv is started afresh at a send if it has only Unicode's white space and byte-order marks, in UTF-8, or in UTF-16 that begins with its mark.
- A named pipe or a device in place of payroll.csv or board.json counts as a file that can't be read or written.
- A line that's sent again isn't added if payroll.csv has a row with its first nine cells. If neither of that row's times can be read, the other seven cells are enough. The row mustn't cancel a line that this one doesn't. It needs the note only for a cancelling line with 0 minutes held, which would otherwise look like a call.
- If the board's folder is moved or replaced while it's open, changes are refused until that folder is back. Start the board again to use the new one.
- A new threshold applies to every later call, even of a crew that's already waiting. A new usual rest applies only to later arrivals.
- A crew that's called before the threshold still gets a pay line, for 0 minutes.
- If payroll.csv can't be written, the call stands. Its line is kept with the board, a warning stays on the screen, and the line is tried again every 5 seconds and at each start. Quitting in that state exits with 1.
- An arrival that's removed as a mistake makes no pay line, and its crew counts as home. A terminal can be removed only when it's empty.
- A terminal's new name follows the rules for a new terminal's, but may be its own, in any capitals. The terminal moves to its place in the order of names, and its heading is selected.
- A rename writes no pay line, and changes none, even one that's still unsent. The list of calls and a cancelling line give the name that the call's line has.
- A crew whose call is taken back goes to the same terminal, under its new name, even if another has the old name by then.
- A terminal that's added by `n` takes over the listed calls of every removed one whose last name it has, and keeps them through later renames.
- A name that its column would cut to fewer than 12 characters gets a row of its own, above its figures. Below 72 columns, the search puts each match's terminal above it. A heading's name is cut to leave room for its count.
- The help wraps between words, but never between a key and its first word.
- Search ignores capitals and accents, and matches the typed letters in order, even with others between them.
- A call is later than another if its line came after, whatever the clock said.
- Taking a call back is refused at `!`, with the first reason that applies in README.md's order. Esc at the question goes back to the list, as it was.
- Where the list of calls is too narrow for all of its columns, the terminal and the time go on a second row, and then the line number too.
