# Reviews

## 2027-01-08, at 908385f: no bug found

What I tried, on the built program:
- About 5,300 random farms with ties, links, transformers, permits and restores, against a model of
  my own. It compared exit codes, reasons for stops, changed bars and turbines, locks and "Undoes"
  notes. In the panels, it checked that labels stay in place and show the right position, that each
  locked switch has a padlock, and that the crop names the step's switch and changed turbines.
- Five panels in Chromium, with crossings, long names, right-to-left names, a permit and a STOP.
  There was no font for Chinese or Japanese, so those were only seen as boxes.
- Odd text: invisible and control characters, markup, CR and CR LF, other encodings, an empty sheet,
  the same sheet twice, and `restore` repeated, misspelled and before more equipment.
- Files: links and folders under a panel's name, the sheet in the output folder, a piped sheet, and
  a full or closed standard output. Each worked or said why not, and no other file was harmed.
- Size: 2,000 turbines with 100 crossing links, 200 permits and 1,200 steps took 7.5 s, for 1.3 GB
  of panels. A restore of 200,000 moves took 0.3 s without panels, and a 1 MB note 0.1 s.

### For the owner to decide
These do as README.md or NOTES.md says, but could hurt a user. The worst is first. The inputs follow
these lines:

    bar W
    source Grid to W
    string A from W
    breaker QA
    ground GA
    turbine A1
    switch SA
    turbine A2
    string B from W
    breaker QB
    turbine B1
    link A to B

1. **A permit takes no account of a turbine feeding back.** With `switch LAB open`, `open QA`,
   `close GA` and `permit P at A1`, the permit is issued and locks QA, LAB and GA. A2 is still joined
   to the work through SA, and nothing says so. That's rule 11, but a trainee could learn that
   turbines need no isolating. Should a permit name the turbines in its zone?
2. **A refused sheet leaves the last run's panels.** Run that sheet with `--out`, mistype a step, and
   run it again. It exits with 2, and the folder still holds a full set of the old panels, which
   could be printed as the new ones. Is the message enough?
3. **`switch Open` is a closed switch named "Open".** `switch open` is refused for having no name,
   but this is accepted, and the backup link starts closed. `open QA` then isolates nothing, and the
   run exits with 0. The panel does show the switch closed. Should `Open` and `OPEN` be refused too?
4. **A permit in force stops a restore** (the open question in NOTES.md). Add `restore` to the first
   input, and it stops with "GA is locked under P" and exit code 1, leaving QA open and GA closed.
   It doesn't list the switches that are still out of their starting positions.
5. **Names that look alike can be different switches.** `switch LAB open` and the same line with a
   Cyrillic A are both accepted, and the trainee reads "Open points: LAB, LAB."
6. **`--out` removes any file named like a panel, without saying so.** A `step-2026.svg` that no run
   had made was removed, as another sheet's panels would be.
