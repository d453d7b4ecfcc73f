# Reviews

The owner has answered every question below. README.md and NOTES.md say what holds now.

## 2027-01-08, at 908385f: no bug found

What I tried, on the built program:
- About 5,300 random farms with ties, links, transformers, permits and restores, against a model of
  my own. It compared exit codes, reasons for stops, changed bars and turbines, locks and "Undoes"
  notes. In the panels, it checked that labels stay in place and show the right position, that each
  locked switch has a padlock, and that the crop names the step's switch and changed turbines.
- Five panels in Chromium, with crossings, long names, right-to-left names, a permit and a STOP.
  There was no font for Chinese or Japanese, so those were only seen as boxes.
- Odd text: invisible and control characters, markup, CR and CR LF, other encodings, an empty sheet,
  the same sheet twice, and `restore` repeated, misspelled and before more equipment.
- Files: links and folders under a panel's name, the sheet in the output folder, a piped sheet, and
  a full or closed standard output. Each worked or said why not, and no other file was harmed.
- Size: 2,000 turbines with 100 crossing links, 200 permits and 1,200 steps took 7.5 s, for 1.3 GB
  of panels. A restore of 200,000 moves took 0.3 s without panels, and a 1 MB note 0.1 s.

### For the owner to decide
These do as README.md or NOTES.md says, but could hurt a user. The worst is first. The inputs follow
these lines:

    bar W
    source Grid to W
    string A from W
    breaker QA
    ground GA
    turbine A1
    switch SA
    turbine A2
    string B from W
    breaker QB
    turbine B1
    link A to B

1. **A permit takes no account of a turbine feeding back.** With `switch LAB open`, `open QA`,
   `close GA` and `permit P at A1`, the permit is issued and locks QA, LAB and GA. A2 is still joined
   to the work through SA, and nothing says so. That's rule 11, but a trainee could learn that
   turbines need no isolating. Should a permit name the turbines in its zone?
2. **A refused sheet leaves the last run's panels.** Run that sheet with `--out`, mistype a step, and
   run it again. It exits with 2, and the folder still holds a full set of the old panels, which
   could be printed as the new ones. Is the message enough?
3. **`switch Open` is a closed switch named "Open".** `switch open` is refused for having no name,
   but this is accepted, and the backup link starts closed. `open QA` then isolates nothing, and the
   run exits with 0. The panel does show the switch closed. Should `Open` and `OPEN` be refused too?
4. **A permit in force stops a restore** (the open question in NOTES.md). Add `restore` to the first
   input, and it stops with "GA is locked under P" and exit code 1, leaving QA open and GA closed.
   It doesn't list the switches that are still out of their starting positions.
5. **Names that look alike can be different switches.** `switch LAB open` and the same line with a
   Cyrillic A are both accepted, and the trainee reads "Open points: LAB, LAB."
6. **`--out` removes any file named like a panel, without saying so.** A `step-2026.svg` that no run
   had made was removed, as another sheet's panels would be.

## 2027-01-08, at 84da374: no bug found

I looked where the review above didn't, on the built program:
- The ink. For 3,000 random farms, I rebuilt the circuit from the SVG's lines alone, and it matched
  the sheet. In their 38,000 panels, each cable and dot had its state's color, and each crop held
  the cables that changed. These had restores, but no permits or stops.
- Real fonts. In 301 panels in Chromium, no text left the page, or overlapped other text, a symbol
  or a padlock. I also printed panels to PDF.
- Every Unicode character in a title and a note, and each space, control and format character of
  the basic plane in 11 places on a line. Each was refused or gave well-formed panels.
- The examples cut short at every byte, and with lines lost, swapped, doubled or garbled. None of
  the 11,475 runs crashed.
- About 30 ways to give the options and paths, a limit on file size, a non-blocking pipe, two runs
  at once, and runs that were killed. None left half a panel, though SIGKILL can leave a hidden
  `.saving~` file, which later runs don't remove.
- Other shapes of large farm: 10,000 turbines on one string, bars in a chain, sources, or locks on
  one permit, and 400 crossing links in a work area. Each took under a second.

### For the owner to decide
SPEC.md, README.md and NOTES.md don't rule these out, but they could hurt a user. The worst is
first. Inputs 2 and 3 follow these lines:

    bar W
    source Grid to W
    string A from W
    breaker QA
    ground GA
    turbine A1
    switch SA
    ground GB
    turbine A2
    open QA

1. **A wide panel loses its right side on paper.** Panels have no paper size. Chromium, with its
   default settings, printed just the left 1,112 pixels, on one page. One bar with 12 strings of 7
   turbines makes a starting panel 2,546 wide. Its STOP panel, for closing a link onto a grounded
   string, was 2,529 wide, and printed without the source. Should panels fit a page, or README.md
   say how to print them?
2. **A right-to-left note with Latin names in it reads backward.** Add `close GA: הפעל את QA לפני GA`,
   which means "operate QA before GA". The panel sets its phrases from left to right, so a Hebrew
   reader sees "GA before QA operate". A right-to-left mark, U+200F, is refused as a control
   character. Should such notes be supported?
3. **The switch that a crew is working on can be operated.** Add `close GA`, `close GB`,
   `permit P at SA`, `open SA` and `close SA`. All are carried out, and it exits with 0. The permit
   locks QA, GA and GB, as README.md says, but not SA. Should it lock the switch that it names?
4. **Two runs at once into one folder mix their panels, and both exit with 0.** Sheets of 802 and
   602 steps left 603 panels of the second, followed by 200 of the first.
5. **A thumbnail's frame can cover an isolated cable.** In step 3 of the sheet below, the link's
   isolated half lies under the frame, so it looks dark and solid, though the thumbnail isn't an
   overview. The open switch's gap still shows. About 1% of such thumbnails had this, on random
   farms with switches in their strings.

       bar W
       source Grid to W
       string A from W
       breaker QA
       turbine A1
       string B from W
       breaker QB
       turbine B1
       switch SB1
       turbine B2
       switch SB2
       string C from W
       breaker QC
       turbine C1
       link C to A
       switch LCA0 open
       open QA
       open SB2
       open QB
