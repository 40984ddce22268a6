# Away Terminal Pool Board

A railroad holds its crews at away terminals until they have rested and a train can take them home. This program is the crew office's full-screen board of those crews. The clerk records each arrival, and marks each train that's ready. The board then calls home the crew that arrived first among those that are rested, and writes its held-away pay to a file for payroll. Pay is the minutes that the crew was held beyond a threshold, and payroll puts a price on them.

The order of calls and the pay are proved. The screen, the keys and what ends up on the disk are only tested. [What's proved](#whats-proved) has the details.

## A first shift
Build the program, and start it on a folder that's empty or isn't there yet. This practice board pays from the first minute, so that you needn't wait.

    stet build
    tmp/main practice --threshold 0:00

1. To add a terminal, press `n`, type `Elko`, and press Enter.
2. To record a crew that arrived at midnight and needs no rest, press `a`. Type `1042`, Enter, `José Martín`, Tab, `0:00`, Tab, `0:00` and Enter.
3. To record a crew that has just arrived, press `a`. Type `77`, Enter, `Ada King` and Enter.

The board now lists both, and `>` marks the crew that the next train will take. This is how it looks at 09:00 on 2027-03-01, on a computer that keeps UTC. Your times and pay will follow your own clock.

    Crew                           Number Arrived          Rest left Held Pay (min)
    Elko (2 waiting)
    > José Martín                    1042 2027-03-01 00:00    rested 9:00       540
      Ada King                         77 2027-03-01 09:00     10:00 0:00         0

4. To mark a train ready, press `>`. The board says "Called José Martín (1042) home from Elko. Pay: 540 minutes."
5. Press `q` to quit, and run `cat practice/payroll.csv` to see the pay line.

```
line,crew,name,terminal,arrived,called,held_minutes,threshold_minutes,pay_minutes,note
1,1042,José Martín,Elko,2027-03-01T00:00:00Z,2027-03-01T09:00:00Z,540,0,540,
```

## Daily use
    tmp/main office
    tmp/main office --rest 10:00 --threshold 16:00

`office` is a folder, which is made if it's missing. It keeps the board and the two options in board.json from one run to the next, and the pay lines in payroll.csv. Only one board can be open on a folder. `--rest` is the usual rest for a new arrival, and `--threshold` is how long a crew is held before its pay starts. A new board has 10:00 and 16:00.

| Key | What it does |
|-|-|
| `n` | Adds a terminal |
| `=` | Renames the selected row's terminal, which keeps its crews. Later calls send the new name to payroll, and earlier lines keep the old one |
| Up, Down | Selects a row, and so its terminal. Left and Right go a terminal at a time |
| `a` | Records an arrival at that terminal. Type the crew's number, Enter, its name and Enter. Tab reaches an earlier time (`6:30` for today, or `2027-01-06 23:50`) and a different rest |
| `>` | Marks a train ready there, which calls the next crew home at once |
| `<` | Lists the recent calls, where one can be taken back |
| `/` | Finds a waiting crew by part of its name, and shows its terminal and its pay so far |
| `x` | Removes an arrival that was a mistake, or an empty terminal. It asks first: `!` confirms, and Esc cancels. The message then gives the arrival's terminal, time and rest, so that it can be typed again |
| `q` | Quits. Each change has already been saved |

A rest or a threshold is hours and minutes, as in `16:00` or `100:00`, or whole hours in one or two digits, as in `16`. So `1600` is refused, as is an arrival that's typed more than 30 days (43,200 minutes) back. Saved boards, waiting crews and taking back aren't bound by these two limits.

The board shows and takes times in the computer's time zone. Rest and pay go by the computer's clock, so setting it changes them. After a call that was made while the clock was ahead, its crew can't arrive again until the time of that call, since that time was paid for. Take the call back to undo that.

Below 80 columns, the arrival time is left out. From 50 columns up, the board and the search show at least the first 12 characters of each name. They show the other figures too, if crew numbers have up to six digits and stays are under 100 hours.

### Taking a call back
`<` lists the last 500 calls, newest first. Type part of a name, or a whole crew number, to narrow the list. Esc closes it. On a board with two calls, the list looks like this:

    Line Crew       Number Terminal Called           Pay
       2 Cy Young        2 Elko     2027-01-07 08:00 538
       1 Pat Huxley      1 Elko     2027-01-07 08:00 539 taken back

Enter asks whether to take the selected call back: `!` confirms, and Esc cancels. The crew is then waiting at that terminal again, with its old arrival and rest, and so its old turn. Crews that were called meanwhile stay home. If the terminal has been renamed, the crew still goes back to it, though the list and the cancelling line give the name that it had at the call.

A call *stands* until it's taken back. Taking one back is refused, and nothing changes, in these cases:
- The call was already taken back.
- The crew is waiting somewhere.
- The crew has a later call that stands.
- The terminal was removed, and none has since been added by `n` with its last name, in any capitals.
- No line number is left, or the board can't be saved.

A rename never takes over a removed terminal's calls. If another terminal has been given that name, rename it before you add the removed one again.

### Limits of names and times
- The search misses `ß` that's typed as `SS`, and a curly apostrophe that's typed straight.
- Two terminals can have names that differ only in the spaces inside them. A name with an invisible mark, as pasted text may have, can be refused as blank.
- When the clocks repeat an hour, a time in the first of the two can't be typed once it has come round again.
- A stay of over 30 days can't be typed again, after a removal or a lost board.
- A start that fails for want of a terminal window still saves its options.

## For payroll
Each call adds a line to payroll.csv, with its times in UTC. With the usual threshold of 16 hours, a line looks like this:

    line,crew,name,terminal,arrived,called,held_minutes,threshold_minutes,pay_minutes,note
    1,1042,José Martín,Elko,2027-01-06T09:10:00Z,2027-01-07T08:26:00Z,1396,960,436,

A line is never changed or removed. If its call is taken back, a cancelling line follows, with a number of its own:

    2,1042,José Martín,Elko,2027-01-06T09:10:00Z,2027-01-07T08:26:00Z,-1396,960,-436,cancels 1

It repeats the line that its note names, with the held and pay minutes negated, so the two add up to nothing. Add up `pay_minutes` over all lines, negative ones included. The cancelled line may be in a file that was already paid, and then this one takes that pay back. The crew's next call pays from the same arrival. Go by the note to tell a cancelling line, since its minutes can be 0.

A file that has the old header of nine columns keeps it, and its old lines still count. New lines have the note in their tenth cell there too, so keep a column of your own to the right of that.

Payroll can move the file away, and the next call starts a new one, with the header as its first row. It does the same if the file has nothing but white space or a byte-order mark. If the file is moved just as a line is being sent, all of its lines can be in the new file too. If it's moved between a crash and the next start, the last lines can. A line has the same `line` number in each, so pay each number once. Move the file before editing it, since saving an open copy wipes out the lines that were added meanwhile.

Don't read the file through a hard link, which goes stale at the next line that's sent.

A row counts as a line only if its first two cells are whole numbers. Any other row, such as `2027,Total`, is kept and ignored. The limit is that a note such as `2027,3,checked` can't be told from a line, so the board warns that board.json was lost, and numbers on from 2028. Begin each note with a word. A line whose first two cells are no longer plain digits isn't a line.

## When something goes wrong
### If a line can't be added to payroll.csv
The board adds to a file that isn't blank only if payroll could read the new line there:
- A row has to begin with the first nine column names, in order, in ASCII, with commas between them. They may be quoted, and other rows may be above them.
- Every cell that begins with a quote has to be closed, even in a note.

So a file that's saved as UTF-16, with semicolons or tabs, with no header, or with a column before `pay_minutes` is left as it is. The call stands, the board keeps its line, and a warning says why. Move the file away, and the lines go to a new one. A line that's in the file already still counts as sent.

### If a line is missing
Payroll can wipe out a line, as by saving a copy of payroll.csv that it had open. So at each start and each send, the board looks for the lines of the listed calls. One is missing if it was sent, and the file has no line with its number, but has one with a lower number. A warning then gives the lowest missing number and how many are missing, until a check finds none. Nothing is refused or sent again, and the exit code doesn't change.

Press `<`, and go through the list with payroll, from that number up. It has each line's crew, terminal, time and pay. Payroll should type any line that it hasn't paid back into the file, beginning with its line and crew numbers, and the warning goes at the next start or send. Don't take the call back to send it again, since the cancelling line would take away pay that was never added. Moving the file away ends the warning too, but pays nobody, so settle the lines first.

The check has these limits:
- Only listed calls are checked. That leaves out cancelling lines, calls before the last 500, and calls that the board missed. So if a call is marked as taken back, look for its cancelling line by hand.
- A missing line isn't noticed if no lower line is left in the file, or if the file is moved away before the next check.
- Only the number is looked for, so a line whose figures were changed, or another row with its number, counts as there.
- A line that payroll has paid and deleted counts as missing, if a lower one is left.
- A check that can't read the file changes nothing, and the warning isn't kept from one start to the next.

### If board.json is lost or older
If board.json is lost, or an older copy is put back, the board *catches up* with payroll.csv as it starts. The lines there with higher numbers than it has given out are the ones that it *missed*. It numbers on from the highest, and doesn't pay those stays again. It knows only what it can read in that file, so if payroll has moved lines away since the copy was made, put them back first, or their numbers will be used again. Then check who is waiting, since later arrivals and renames are gone, and a lost board takes `--rest` and `--threshold` with it.

Catching up has these limits:
- It happens only at a start. A start that can't read payroll.csv doesn't catch up later, so mend the file and start again before any call.
- board.json isn't watched while the board is open, so quit before you put a copy back.
- A line from another office takes off a waiting crew that has its crew number.
- It overlooks lines that are between two stray quotes. It also overlooks the crew of a line with an accented name, if the file was saved as Windows-1252 and its times were reformatted.

If a line that the board missed has times that can't be read, as when a spreadsheet has reformatted them, a waiting crew with that line's crew number and name counts as home. The limit is that the board can't tell when that call was. So it takes the crew off even if it's waiting for a later stay, and it won't refuse a new arrival in the time that was paid. If the name was changed too, other than in its capitals, the crew stays on the board and can be paid again. Compare the board with those lines by hand.

A call that the file shows was cancelled counts as never made, apart from its number. If the board has that call in its list, it's marked as taken back and its crew goes back, unless the crew is waiting, was called again, or its terminal is gone. That has these limits:
- Calls that the board missed aren't listed, and can't be taken back. They count as later calls, and towards the last 500.
- If a cancelled call isn't in the list, its crew isn't put back, since a line doesn't give the rest. If the crew isn't waiting, record its arrival again.
- A cancelling line is known by its note and its crew number. If the note was changed, the line counts as a call. A note that's added by hand has no effect on a call that's older than the last 500, or from before there was a list.
- If the board can't see a cancelling line, because it was moved away or the file can't be read, that call still stands on the board and could be cancelled again. Put the lines back before the start.

### If the line numbers jump or run out
Line numbers end at 72057594037927936 (2^56), and a row with a higher one is ignored. If no number is left, a call or a cancellation is refused and nothing changes. To undo a jump in the numbers before a call has used one, quit, mend the row, and set `line_count` in board.json to the number of the last real line. Remove that row's `missed` entry from `calls` there too, or it still counts as a call of the crew in its second cell.

### Earlier versions of the program
A board that an earlier version saved still opens. One from before there was a list of calls starts with an empty list, so its calls can't be taken back. Calls that a rename took over in an earlier version stay where it put them.

Going back is another matter. A version from before the warning about missing lines refuses any board that has a listed call, since `is_detached` is now saved with every call.

## What's proved
A proof covers the steps that finish without a panic, and trusts the claims of Stet's own libraries. Where a rule ignores capitals, it doesn't pair the Turkish ı with I, or i with İ, so `Işık` and `IŞIK` count as different names.

**The board's rules** are in src/boards.stet, src/histories.stet, src/destinations.stet and src/crews.stet. Their proofs take the terminal, the time and the crew's details as given, and leave aside that any change is refused if it can't be saved.
- A train takes the earliest-arrived rested crew at its terminal, with a tie going to the lower number. It takes nobody only if nobody there is rested or no line number is left, and then nothing changes.
- A call's pay is the minutes since arrival less the threshold, and is never negative.
- A crew that's on the board is at exactly one terminal. After a call no terminal lists it, and no other crew has changed or moved.
- An arrival is refused if it's in the future or more than 30 days back, or if its crew is waiting or has a later call that stands. Any other is recorded.
- An arrival, a call, taking one back or the removal of an arrival changes no terminal. Adding or removing a terminal changes no other terminal, and no crew.
- A rename is refused only if another terminal has that name, and then nothing changes. Otherwise the terminal has the new name. No other terminal and no crew has changed or moved, no pay line is made or changed, and each listed call has the same terminal to go back to, or still has none. Dropping spaces and refusing a blank name are only tested.
- No two terminals share a name, whatever its capitals.
- A call makes one pay line, with the next number, and the numbers never go back. No two unsent lines share a number, or have one that a later call will get. While a call stands, its crew can't be waiting from before it, so the lines that stand on one board never pay a crew for the same minute. That lasts once the call has left the list.
- A listed call is taken back unless one of the reasons under "Taking a call back" applies, and if it's refused nothing changes. Its crew is then waiting with its old arrival and rest, and no other crew has changed or moved. That call stops counting, and every other still does. This goes by the details that the list holds. That later calls leave those alone is only tested.
- The crew goes back to its call's terminal, and no rename changes which that is. A terminal that's added takes over just the calls of removed ones whose last name it has.
- Taking a call back makes one line, which is the call's with the next number, marked as cancelling it. The two lines' held and pay minutes add up to nothing, and a call's are never negative. Writing them in the cells is only tested. One board never takes a call back twice.

**Typed lengths** are read in src/minutes.stet. One with no colon is refused if it has more than two characters. What the others are read as, and that the options and the form use this rule, are only tested.

**Saving and catching up** are in src/saved_boards.stet, src/offices.stet, src/missed_lines.stet, src/board_recoveries.stet and src/main.stet. Their proofs stop at the call that reads or writes a file.
- A board that loads from what was saved has the same terminals, crews, terms, past calls and unsent lines. That a start loads the saved board is only tested.
- A start reads a file only after finding that it's a plain one, and not a pipe. A swap between those two steps isn't covered. That writing doesn't wait for a pipe is only tested.
- A change succeeds only after the board has been saved durably. One that fails leaves the running board's terminals, crews, terms and past calls as they were.
- If a start finds no missed line, the board is the one that was loaded. If it finds some, the board is marked as having been behind, and numbers on past them.
- A crew can't be waiting from before a missed call that stands. If that line's times can't be read, it's proved only that no crew with its number and name is waiting at the start. A listed call that a missed line cancels no longer stands.
- The rest of catching up is only tested. That means finding the missed lines and reading them, comparing names, leaving other crews alone, putting crews back and letting them arrive again after a cancelled call, and showing the warning.

**Sending to payroll** is in src/payroll.stet and its parts, src/offices.stet and src/wiped_lines.stet.
- The board lets go of a pay line only after a send of that line has succeeded. If a try leaves any unsent, the office records a warning.
- The new contents worked out for payroll.csv begin with the old, or with the header if the file was blank, and add the text of each line that isn't there yet.
- Nothing is added to a file that fails the check of its header and quotes, and the contents of one that passes are never refused. That check, telling a blank file, and that payroll can read what's added are only tested, against a plain reader of CSV.
- A line is left out only if the file already has it. That means its exact text, or a row with its number, crew, name, terminal and three figures of minutes, whose times either match or are both unreadable. That row must cancel what the line does, though a negative one may have lost its note.
- If every line's text is there already, in a file that isn't blank and ends with a line ending, nothing is added.
- Given the numbers of the file's lines, those that count as missing are just the listed calls' lines that were sent, aren't there, and have a lower one there. Reading those numbers, when the check is made and the warning are only tested.
- Splitting the file into rows and cells, reading a time or a note, what's in the cells of a new row, and writing the new contents are only tested.

## What's checked as it runs
- A name is one line and isn't blank, and numbers and times are in range, whether they're typed or loaded.
- board.json's terminals and crews are entered again at each start, so a file that has a crew twice, or in a stay that was already paid, is refused. So is one with an unsent line whose number is above its count of lines, or is there twice. So is one whose listed calls overlap, are out of order or go above that count. The rest of an unsent or listed line is taken as it is.

## What's only tested
- Tests check what the screen shows and what the keys do, and that they give the rules the right terminal, call, time and threshold. Generated shifts compare the board's rows, the list of calls and payroll.csv with a plain model (src/model.tests).
- Tests check that a name typed on the board or in the list removes and calls nobody, and takes no call back.
- Tests check that nothing is paid or cancelled twice when older copies of board.json are put back.
- Tests cover the search, the options, the clock, the time zone and typed times. They also check that the list has the last 500 calls, and how typing narrows it.
- Tests check what ends up on the disk. That includes that a kill, a power cut or a full disk loses nothing that the screen confirmed and repeats no line, and that two clerks can't call the same crew, even if the folder is replaced.

To run the proofs and the tests, use `stet prove --thorough` and `stet test --thorough --scripts`.
