# Notes

## Open questions
- **Can a call be taken back?** Not here, since its pay line has gone to payroll. So its key is `>`, which a name typed in the wrong place can't press. The crew can be recorded again from the time of the call, and payroll has to settle the difference.
- **Does a row with reformatted times stand for a line that's sent again?** Here it does, if its other seven cells are that line's. Otherwise an older board.json that still holds the line would give its crew a second row. Asking for the times too would make the proof stricter, and allow that repeat.
- **Is a payroll.csv that has only notes, and no header, a file with no lines?** Here it counts as one that can't be read, since it looks like a file whose columns were moved. So the clerk is told that calls may be missed, and with no board.json the program doesn't start.

## Rules that must always hold
1. No crew is called before its rest is complete.
2. Nobody jumps the queue: the crew called is the earliest-arrived rested crew at that terminal, and a tie goes to the lower crew number.
3. A crew's pay is the whole minutes since it arrived, less the threshold, and is never negative.
4. A crew is at exactly one terminal or is home. Once it's called, no terminal lists it, and nobody else has moved.
5. Every crew that's called gets one pay line, with a number of its own, and nobody is paid twice for the same time.
6. What the board has said it recorded is still there after a crash or a power cut.
7. No name typed on the board, in letters, spaces, hyphens and apostrophes, with or without Enter, removes or calls a waiting crew.
8. A row of payroll.csv that isn't a line changes nothing on the board, and causes no warning of a lost board.

## Other rules
- The board keeps time by the minute, and drops the seconds. Crews that arrive in the same minute are tied.
- Each arrival has its own rest, which starts as the office's usual one. Pay is a number of minutes, and payroll prices it.
- An arrival can't be in the future, or before that crew was last called home.
- Times on the board are in the computer's time zone. A typed time that the clocks showed twice means the latest one that has passed, and one that they skipped is refused.
- A crew is known by its number, so 007 and 7 are the same crew. Two crews may share a name. Two terminals may not, whatever its capitals.
- A train that finds no rested crew calls nobody, and isn't remembered. The clerk marks it again when a crew is rested.
- A change that can't be saved isn't made, and the board says so. A damaged board.json stops the program from starting, and is left as it is. That includes one whose `line_count` is below an unsent line's number, or that has two unsent lines with one number.
- At a start, a line in payroll.csv with a higher number than the board has given out counts as a call: numbering goes on after it, its crew is home unless it arrived later, and the clerk is told at every start until they next change the board. If the line's times can't be read, a waiting crew with its crew number and name, whatever the capitals, is home. If board.json is gone and payroll.csv is there but can't be read, the program doesn't start. If board.json is there, it starts with a warning. A payroll.csv that's missing gives no warning.
- payroll.csv is read with commas, semicolons or tabs, and any line ending. A line break inside a quoted cell doesn't end its row. A file that isn't blank, but has neither the board's header nor a whole pay line, counts as one that can't be read. The board's own lines always have commas.
- A named pipe or a device in place of payroll.csv or board.json counts as a file that can't be read or written.
- A line that's sent again isn't added if payroll.csv has a row with all of its cells. If neither of that row's times can be read, the other seven cells are enough.
- If the board's folder is moved or replaced while it's open, changes are refused until that folder is back. Start the board again to use the new one.
- A new threshold applies to every later call, even of a crew that's already waiting. A new usual rest applies only to later arrivals.
- A crew that's called before the threshold still gets a pay line, for 0 minutes.
- If payroll.csv can't be written, the call stands. Its line is kept with the board, a warning stays on the screen, and the line is tried again every 5 seconds and at each start. Quitting in that state exits with 1.
- An arrival that's removed as a mistake makes no pay line, and its crew counts as home. A terminal can be removed only when it's empty.
- A name that its column would cut to fewer than 12 characters gets a row of its own, above its figures. Below 72 columns, the search puts each match's terminal above it. A heading's name is cut to leave room for its count.
- Search ignores capitals and accents, and matches the typed letters in order, even with others between them.
