# Away Terminal Pool Board

A full-screen board of the crews that are held at away terminals. It sends them home in order of arrival once they're rested, and writes their held-away pay to a file for payroll.

    stet build
    tmp/main office
    tmp/main office --rest 10:00 --threshold 16:00

`office` is a folder, which is made if it's missing. It keeps the board and the two options from one run to the next. `--rest` is the usual rest for a new arrival, and `--threshold` is how long a crew is held before its pay starts. Only one board can be open on a folder.

    Crew                          Number Arrived          Rest left  Held Pay (min)
    Elko (2 waiting)
    > José Martín                   1042 2027-01-06 09:10    rested 23:16       436
      Ada King                        77 2027-01-07 02:00      3:34  6:26         0

`>` marks the crew that the next train will take.

| Key | What it does |
|-|-|
| `n` | Adds a terminal |
| Up, Down | Selects a row, and so its terminal. Left and Right go a terminal at a time |
| `a` | Records an arrival at that terminal: number, Enter, name, Enter. Tab reaches an earlier time (`6:30` for today, or `2027-01-06 23:50`) and a different rest |
| `>` | Marks a train ready there, which calls the next crew home at once |
| `/` | Finds a waiting crew by part of its name, and shows its terminal and its pay so far |
| `x` | Removes an arrival that was a mistake, or an empty terminal, after asking |
| `q` | Quits. Each change has already been saved |

## For payroll
Each call adds a line to `office/payroll.csv`, with its times in UTC:

    line,crew,name,terminal,arrived,called,held_minutes,threshold_minutes,pay_minutes
    1,1042,José Martín,Elko,2027-01-06T09:10:00Z,2027-01-07T08:26:00Z,1396,960,436

Payroll can move the file away, and the next call starts a new one. If it's moved just as a line is being sent, or between a crash and the next start, that line can be in both files. It has the same `line` number in each, so pay each number once.

If board.json is lost, or an older copy is put back, the board catches up with payroll.csv as it starts. It numbers on from the highest line there, and doesn't pay those stays again. It knows only what it can read in that file, so if payroll has moved lines away since the copy was made, put them back first. Then check who is waiting, since later arrivals are gone, and a lost board takes `--rest` and `--threshold` with it.

## What's proved
These hold for the board's rules, in src/boards.stet and src/crews.stet:
- A train takes the earliest-arrived rested crew at its terminal, with a tie going to the lower number. It takes nobody only if nobody there is rested.
- A pay line's pay is the minutes since arrival less the threshold, and is never negative.
- A crew that's on the board is at exactly one terminal. After a call no terminal lists it, and no other crew has changed or moved.
- A call makes one pay line, with the next number. A crew's next stay can't begin before that call, so two lines never pay it for the same minute.

## What's only tested
- The screen, the keys, the search, and reading the clock and typed times.
- Saving and loading the board, and writing payroll.csv. That includes that a kill, a power cut or a full disk loses nothing that the screen confirmed and repeats no line, and that two clerks can't call the same crew.

Rest and pay go by the computer's clock, so setting it changes them.
