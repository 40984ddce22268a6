# Reviews

## 2027-01-07, after renaming was added (92d9f23)
I ran the built program in a terminal, and tried:
- renames with long, foreign and formula-like names, at 50 and 80 columns and in short windows
- 40 random shifts of renames, removals, calls, taking back and restarts, against a model of my own, each ending with an older board.json put back
- a kill, a second clerk, links, time zones, and files that were cut short, moved, replaced or resaved
- 10,000 crews with 500 unsent lines and 200,000 old ones, where each start took under a second.

The order of calls and the pay were right throughout. The bugs need a damaged or resaved payroll.csv, or unusual letters.

Unless it says otherwise, each case starts with Ogden empty, and Pat Huxley (1), Cy Young (2) and Ada King (3) at Elko, held for 1499, 1498 and 1497 minutes.

### Bugs, worst first
**1. Pay lines go into a payroll.csv where payroll can't read them, with no warning.**
- Input, either of:
  - Press `>`. With the board still open, save payroll.csv as UTF-16, as Notepad can. Press `>` twice.
  - Rename Elko to `Elko, East`, press `>`, and quit. Cut payroll.csv short just after `"Elko,`. Start, and press `>` twice.
- Right: payroll can read lines 2 and 3, or else the board keeps them and warns. Every call gets a pay line (rule 5).
- Seen: the board confirms each call, keeps no line unsent, and gives no warning then or at the next start.
  - In the UTF-16 file, both lines read as `㈊㈬䌬⁹潙湵…`. A start before the calls does say that the file can't be read, but the next call is still added to it, and later starts say nothing. If a board.json from before line 1 is then put back, Pat Huxley is waiting again.
  - In the cut file, Python's CSV reader finds no line 2, and gives Cy Young's 538 minutes as part of Pat Huxley's row. A note with one quote, such as `"checked by Sue`, hides both lines in the same way.

**2. A Turkish name in capitals counts as a different name.**
- Input: on a board with the terminals `Işık` and `Elko`, rename Elko to `IŞIK`.
  - Right: it's refused, since no two terminals share a name, whatever its capitals (rule 12).
  - Seen: "Renamed Elko to IŞIK", and the board has both. `n` likewise adds `izmir` beside `İzmir`.
- Input: with crew 1 named `Işık Kaya`, copy board.json, press `>` twice, and quit. In payroll.csv, put the names in capitals (`IŞIK KAYA`) and write the times as `01/06/2027 12:57`. Put the copy back, start, and press `>`.
  - Right: both crews are home, since NOTES.md matches such a line's name "whatever the capitals".
  - Seen: after the usual warning, Cy Young is home but Işık Kaya is waiting, and line 3 pays the same 539 minutes again.

**3. The search misses a name with ß that's typed in capitals.**
- Input: with `Hans Groß` waiting, press `/` and type `GROSS`.
- Right: he's found, since the search ignores capitals. The board does refuse the terminal `STRASSE` beside `Straße`.
- Seen: "No waiting crew has such a name."

### For the owner to decide
I saw each of these. Most are limits that README.md or NOTES.md already gives, but they could hurt someone.
1. **A mistaken rename takes a removed terminal's calls for good.** With Pat Huxley alone at Elko, call him and remove Elko. Rename Ogden to Elko, and back to Ogden. Taking the call back now puts him at Ogden, ahead of its own crews, even if Elko has been added again. The question says "That terminal was renamed Ogden", though Elko never was. NOTES.md allows this, but README.md's list of refusals and rule 9 read otherwise. Should a rename take over calls?
2. **Saving an open copy of payroll.csv wipes out later lines, and the board never says so.** Cy Young's line 2 was gone and the next start was silent, though the list of calls still holds that line. Should a start warn when the file has earlier lines but lacks the latest?
3. **An older board.json gives no warning if payroll has moved its file away.** Crews that were paid are waiting again, and line numbers are used twice, so "pay each number once" can drop a real line. I also cancelled one call twice this way. A lost rename is silent too, and later calls send the old name.
4. **If a missed line's times were reformatted, its crew can be paid twice.** That happened when the arrival was typed again after board.json was lost. It also happened to `José Martín` with an older copy, once the file was saved as Windows-1252, though nobody had changed his name. Both starts gave the usual warning.
5. **Payroll's notes can mislead a start.** `2027,1,checked` moves the numbers on to 2028, and stops crew 1's call from being taken back. Two rows of `ditto,"` hide the lines between them, so an older board.json starts with no warning and those crews waiting.
6. **After an older board.json is put back, a crew whose call was cancelled can be left off the board, unpaid.** That happens if the copy has neither its arrival nor its call, and the warning doesn't name the crew. If the cancelling line's note was wiped, the crew is left off and its old arrival is refused too.
7. **board.json isn't watched while the board is open.** If it's deleted, `q` exits with 0 and leaves no board. If a copy is put back, the next change overwrites it.
8. **Two terminals can look the same.** `Salt Lake` is accepted again with a no-break space in the middle, or a zero-width space at its end, as pasted text may have.

## 2027-01-07, a second look (b6b3625)
The code is the same as above, so I looked where that review didn't. I ran the built program in a terminal, and tried:
- a full disk, disk errors and kills, injected into the saves of a call, a taking back and a rename
- the program's clock moved forwards and back while it ran, and the hour that the clocks repeat
- the mouse, pastes of up to a million characters, stray escape sequences, Ctrl-Z and a hang-up, and 60 runs of random keys, clicks and resizes
- odd folder names, orders of options, a folder's link that's pointed elsewhere, crew numbers up to 2^63, and searches in several alphabets
- payroll.csv emptied, merged, given a new column, and moved away 541 times during 600 calls, which lost no line
- keys on a board of 10,000 crews, where 100 calls took under a second.

Nothing panicked, and no fault lost a change that the screen had confirmed. I found one bug. I didn't try a real power cut, or files that belong to another user. The cases start from the same board as above.

### Bug
**1. If payroll empties payroll.csv but leaves a blank line, the file never gets a header.**
- Input: press `>`, run `echo > office/payroll.csv`, and press `>` twice. A file with only CR LF, or only a byte-order mark, does the same.
- Right: the header comes before lines 2 and 3, as it does if the file is missing or has no bytes. README.md tells payroll to add up `pay_minutes`, and NOTES.md accepts a blank file.
- Seen: the file has a blank row and then lines 2 and 3, with no header. Python's `csv.DictReader` finds no `pay_minutes` in either, so it misses all 1,075 minutes. There's no warning, and a later start neither warns nor adds the header.

### For the owner to decide
I saw each of these, and none is in the list above. The first four follow from rules in README.md or NOTES.md, but can cost someone pay.
1. **New lines ignore the layout that payroll has given its file, with no warning.** Press `>`, save the file with semicolons, and press `>` twice. Read with semicolons, lines 2 and 3 are one cell each, and `pay_minutes` adds up to 539 in place of 1,614. Or insert a `rate` column before `pay_minutes`. Line 2 then has 538 as its rate, and no pay. Should the board follow the file's header, or keep its lines and warn?
2. **Another office's line can take a waiting crew off for good, unpaid.** Press `>` and quit. Add another board's lines to payroll.csv, where line 2 is for its crew 2, Bo Diaz at Reno. The start warns of a lost board, and Cy Young is gone, though the warning doesn't name him. His arrival is refused when it's typed again, and the list has no call to take back. Should a line with a different name and terminal count as his call?
3. **An arrival in the first of two repeated hours can't be typed.** In America/Denver, Pat arrived at the first 01:30 on 2026-11-01, and Cy 40 minutes later. Remove Pat, and type the time that the message gives "so that it can be typed again". He's now behind Cy, with 60 minutes less pay, and nothing says so. Should the board ask which hour is meant?
4. **A start that can't read payroll.csv never checks it again.** Copy board.json, press `>` twice, and quit. An hour later, put the copy back, and start while payroll.csv can't be read. That start warns. Make the file readable, and press `>` twice. It now has two lines 1 and two lines 2, for the same stays with different pay, and the next start is silent. Should a send warn if the file has a different line with its number?
5. **Slips in times are taken as typed.** `--threshold 1600` means 1,600 hours, so Pat Huxley was paid 0. A rest of `1000` is 1,000 hours. An arrival with last year's date, which is easy to type in January, goes to the head of the queue with 526,884 minutes of pay. The screen does show each figure. Also, `--threshold` is saved even by a start that then fails for want of a terminal.
6. **A hard link to payroll.csv stops getting lines at the next call,** with no warning. Payroll might try one, since a symbolic link out of the folder is refused.
7. **Pasted names can puzzle the clerk.** The search for `o'brien` doesn't find `O’Brien`, with a curly apostrophe. A name with an invisible left-to-right mark is refused with "Type the crew's name", though the field shows it.
