# Reviews

## 2027-01-07, after renaming was added (92d9f23)
I ran the built program in a terminal, and tried:
- renames with long, foreign and formula-like names, at 50 and 80 columns and in short windows
- 40 random shifts of renames, removals, calls, taking back and restarts, against a model of my own, each ending with an older board.json put back
- a kill, a second clerk, links, time zones, and files that were cut short, moved, replaced or resaved
- 10,000 crews with 500 unsent lines and 200,000 old ones, where each start took under a second.

The order of calls and the pay were right throughout. The bugs need a damaged or resaved payroll.csv, or unusual letters.

Unless it says otherwise, each case starts with Ogden empty, and Pat Huxley (1), Cy Young (2) and Ada King (3) at Elko, held for 1499, 1498 and 1497 minutes.

### Bugs, worst first
**1. Pay lines go into a payroll.csv where payroll can't read them, with no warning.**
- Input, either of:
  - Press `>`. With the board still open, save payroll.csv as UTF-16, as Notepad can. Press `>` twice.
  - Rename Elko to `Elko, East`, press `>`, and quit. Cut payroll.csv short just after `"Elko,`. Start, and press `>` twice.
- Right: payroll can read lines 2 and 3, or else the board keeps them and warns. Every call gets a pay line (rule 5).
- Seen: the board confirms each call, keeps no line unsent, and gives no warning then or at the next start.
  - In the UTF-16 file, both lines read as `㈊㈬䌬⁹潙湵…`. A start before the calls does say that the file can't be read, but the next call is still added to it, and later starts say nothing. If a board.json from before line 1 is then put back, Pat Huxley is waiting again.
  - In the cut file, Python's CSV reader finds no line 2, and gives Cy Young's 538 minutes as part of Pat Huxley's row. A note with one quote, such as `"checked by Sue`, hides both lines in the same way.

**2. A Turkish name in capitals counts as a different name.**
- Input: on a board with the terminals `Işık` and `Elko`, rename Elko to `IŞIK`.
  - Right: it's refused, since no two terminals share a name, whatever its capitals (rule 12).
  - Seen: "Renamed Elko to IŞIK", and the board has both. `n` likewise adds `izmir` beside `İzmir`.
- Input: with crew 1 named `Işık Kaya`, copy board.json, press `>` twice, and quit. In payroll.csv, put the names in capitals (`IŞIK KAYA`) and write the times as `01/06/2027 12:57`. Put the copy back, start, and press `>`.
  - Right: both crews are home, since NOTES.md matches such a line's name "whatever the capitals".
  - Seen: after the usual warning, Cy Young is home but Işık Kaya is waiting, and line 3 pays the same 539 minutes again.

**3. The search misses a name with ß that's typed in capitals.**
- Input: with `Hans Groß` waiting, press `/` and type `GROSS`.
- Right: he's found, since the search ignores capitals. The board does refuse the terminal `STRASSE` beside `Straße`.
- Seen: "No waiting crew has such a name."

### For the owner to decide
I saw each of these. Most are limits that README.md or NOTES.md already gives, but they could hurt someone.
1. **A mistaken rename takes a removed terminal's calls for good.** With Pat Huxley alone at Elko, call him and remove Elko. Rename Ogden to Elko, and back to Ogden. Taking the call back now puts him at Ogden, ahead of its own crews, even if Elko has been added again. The question says "That terminal was renamed Ogden", though Elko never was. NOTES.md allows this, but README.md's list of refusals and rule 9 read otherwise. Should a rename take over calls?
2. **Saving an open copy of payroll.csv wipes out later lines, and the board never says so.** Cy Young's line 2 was gone and the next start was silent, though the list of calls still holds that line. Should a start warn when the file has earlier lines but lacks the latest?
3. **An older board.json gives no warning if payroll has moved its file away.** Crews that were paid are waiting again, and line numbers are used twice, so "pay each number once" can drop a real line. I also cancelled one call twice this way. A lost rename is silent too, and later calls send the old name.
4. **If a missed line's times were reformatted, its crew can be paid twice.** That happened when the arrival was typed again after board.json was lost. It also happened to `José Martín` with an older copy, once the file was saved as Windows-1252, though nobody had changed his name. Both starts gave the usual warning.
5. **Payroll's notes can mislead a start.** `2027,1,checked` moves the numbers on to 2028, and stops crew 1's call from being taken back. Two rows of `ditto,"` hide the lines between them, so an older board.json starts with no warning and those crews waiting.
6. **After an older board.json is put back, a crew whose call was cancelled can be left off the board, unpaid.** That happens if the copy has neither its arrival nor its call, and the warning doesn't name the crew. If the cancelling line's note was wiped, the crew is left off and its old arrival is refused too.
7. **board.json isn't watched while the board is open.** If it's deleted, `q` exits with 0 and leaves no board. If a copy is put back, the next change overwrites it.
8. **Two terminals can look the same.** `Salt Lake` is accepted again with a no-break space in the middle, or a zero-width space at its end, as pasted text may have.
