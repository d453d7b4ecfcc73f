# Wind Farm Switching Sheets

This program helps technicians rehearse the switching of a wind farm on paper. An instructor writes
a *sheet*, which is a text file that lists the farm's equipment and the steps to carry out. The
program prints what each step does, and draws a *panel* for it: an SVG picture that shows which
cables are live, isolated and grounded. It stops at a step that would connect a supply to ground, or
break a permit to work.

## A first sheet

This is examples/first.sheet. The grid feeds a supply bar, and two strings of turbines hang from the
bar. The steps cut string A off, ground it, and then put everything back.

    title Work on string A
    bar West
    source Grid to West

    string A from West
      breaker QA
      ground GA
      turbine A1

    string B from West
      breaker QB
      turbine B1

    link A to B
      switch LAB open

    open QA: Check that the backup link is open too.
    close GA
    restore: The crew is clear.

Build the program and run it, from the top of this project:

    stet build
    tmp/main examples/first.sheet --out tmp/first

The second command prints this:

    Work on string A

    Starting state
      Sections: 3 live, 0 isolated, 0 grounded.
      Open points: LAB.
      Closed ground switches: none.

    Step 1 of 4: Open breaker QA
      Check that the backup link is open too.
      Now isolated: A1.

    Step 2 of 4: Close ground switch GA
      Now grounded: A1.

    Step 3 of 4: Open ground switch GA
      Undoes step 2. The crew is clear.
      Now isolated: A1.

    Step 4 of 4: Close breaker QA
      Undoes step 1.
      Now live: A1.

It also saves five panels in tmp/first, which you can open in a browser. `step-00.svg` is the
starting state, and `step-01.svg` to `step-04.svg` are the steps.

Four longer sheets run in the same way.

| Sheet | What it rehearses |
|-|-|
| examples/cable-repair.sheet | A cable is taken out for repair, while a backup link feeds the turbines beyond it. |
| examples/backfeed-trap.sheet | A trainee tries to ground a string that a backup link still feeds, and is stopped. |
| examples/two-permits.sheet | Two crews work under permits that overlap, and then the supply is restored. |
| examples/restore-supply.sheet | Two exercises share a sheet, and each ends with a `restore`. |

## Reading a panel

A *section* is a piece of cable or bar with no breaker, switch or transformer in it. Each section is
in one of three states.

| State | Drawn as | Meaning |
|-|-|-|
| live | solid red | A closed path reaches a source. |
| isolated | dashed blue | It's cut off from every source, but isn't grounded. |
| grounded | green with a yellow core | Closed switches join it to a closed ground switch. |

The starting panel shows the whole farm. A step's panel is cropped around what changed, and a
thumbnail beside it shows where the crop is. On screen, every panel is at one scale. Printed from a
browser with its default settings, a panel comes out whole on one page.

A step that would ground a supply gets a red STOP panel, which shows the switch still open and the
way that the fault would take. No later step is carried out.

## Writing a sheet

Each line declares one thing, or gives a step.

| Line | What it declares |
|-|-|
| `title TEXT` | The title of the printed sheet and of every panel. |
| `bar NAME` | A supply bar. Bars are drawn from left to right. |
| `source NAME to BAR` | A source, and a cable from it to a bar. |
| `string NAME from BAR` | A cable that hangs from a bar. |
| `link STRING to STRING` | A backup link between the ends of two strings. |
| `tie BAR to BAR` | A cable between two bars. |
| `transformer NAME`, `turbine NAME` | Equipment on the cable that was declared just above, in order from its start. |
| `breaker NAME`, `switch NAME` | A switch in that cable. It starts closed, unless `open` follows. |
| `ground NAME` | A switch from that cable to ground. It starts open, unless `closed` follows. |
| `open NAME`, `close NAME` | A step. A colon and a note for the trainee may follow. |
| `permit NAME at PLACE` | A step that issues a permit to work, under a new name. It may have a note. |
| `cancel NAME` | A step that cancels an earlier permit that's still in force. It may have a note. |
| `restore` | The steps that lead back to the starting positions. It may have a note. |

A name is one word with no colon, is used for one thing, and is declared before it's mentioned.
A switch needs a name even if no step uses it, so `switch open` is refused, as is `switch Open`.
Indentation is optional, and a line that begins with `#` is a comment.

On a panel, a title or a note whose first letter is from a right-to-left script, such as Hebrew or
Arabic, reads from right to left on every row. In a restore, it goes below "Undoes step 2."

## Permits to work

A permit lets a crew work on a grounded part of the farm, and locks the switches that keep it safe.

A permit's work area is the section that holds the bar, turbine or ground switch that it names, or
both sides of a transformer, breaker or switch. Its zone is that area, and all that's joined to it
through closed breakers, closed switches and transformers. It locks each open breaker or switch with
just one side in the zone, and each closed ground switch in the zone. If it names a breaker or
switch, it also locks that one, in the position that it has. Permits may overlap, and a switch stays
locked until the last one that holds it is cancelled.

The sequence stops, with a red panel and exit code 1, at:
- a permit whose work area isn't all grounded
- a step that would move a locked switch, even if the far side is dead or another ground stays on
- any other step that would leave part of a work area ungrounded.

A run that isn't stopped ends by naming any permits that are still in force, and exits with 0.

A panel names the permits in force after its step. In its diagram, their work areas are hatched, and
each locked switch has a padlock: after the label of an open one, beside the blade of a ground
switch, and on the side away from the label for any other that's closed.

## Restoring the supply

A `restore` line writes the way back. It stands for the reverse of each earlier `open` or `close`
that moved a switch, last first, back to the start of the sheet or to the previous `restore`. A
switch that moved twice is moved back twice. A step that found its switch already in position isn't
reversed. A `restore` with nothing to reverse is a mistake in the sheet.

Its steps are numbered, counted, printed and drawn like written ones. Each names the step that it
reverses, and the first also has the line's note, as steps 3 and 4 of examples/first.sheet show.
More steps may follow, so a sheet can hold several exercises.

A restore neither issues nor cancels a permit, so cancel yours first. Otherwise the sequence stops,
short of the starting positions, at any step that would move a locked switch or take the ground off
the work.

## Options and exit codes

| Option | What it does |
|-|-|
| `--out FOLDER`, `-o FOLDER` | Saves the panels in this folder, in place of any that are there. Without it, the program only prints. |
| `--whole` | Shows the whole farm in every panel, with no cropping. |

| Exit code | What it means |
|-|-|
| 0 | Every step was carried out. |
| 1 | The sequence was stopped. |
| 2 | The options are wrong, or the sheet was refused: it can't be read, it has a mistake, or its starting positions ground a supply. |
| 3 | Some output couldn't be written. |

If printing fails, as it may after `| head`, a run with `--out` prints no more but still saves every
panel. It then says on standard error that the output is incomplete, and also if the sequence was
stopped, and exits with 3. Without `--out`, it ends there.

## Limits

- **It's for rehearsal on paper.** It knows nothing of load, phase or interlocks.
- **A turbine never counts as a supply.** Only a declared `source` does, so nothing here protects
  against a turbine that feeds back.
- **A large farm's panels print small.** A panel that's too large for the page is shrunk in
  proportion, so it needs larger paper.
- **A large farm's thumbnail can't be trusted for the wiring.** It's under a quarter of full size
  when the starting panel's drawing is more than 1,152 pixels wide or 880 tall, and it then has the
  line "Overview only: gaps may not show." below it. Any other thumbnail has a gap of at least 4
  pixels at every open breaker and switch, and its frame keeps clear of every cable and gap.
- **A refused sheet leaves the last run's panels.** The program says why it refused, and prints no
  step and saves or removes nothing. Take care not to hand out the old panels as the new ones.
- **`--out` removes any file that's named like a panel.** That's any file in the folder whose name
  is `step-`, two or more digits and `.svg`, whoever made it.
- **Two runs at once into one folder mix their panels.** Give each run its own folder.
- **Names that look alike in different alphabets are different names.** A Latin A and a Cyrillic A
  can name two switches that a trainee can't tell apart.
- **Only its first letter sets the direction of a title or a note.** A Hebrew note that begins with
  a Latin name, such as QA, is set from left to right, and its phrases come out in the wrong order.
  Begin it with a Hebrew word. Headlines, findings and labels are always set from left to right.
- **Text outside ASCII may overrun in some programs.** It's fitted to its room by SVG's
  `textLength`, which a program could ignore.

## What's proved, and what's tested

Below, "switch" includes breakers, and a supply is a declared `source`.

### What's proved

The compiler proves these rules for every farm and every sequence of steps.
- **States.** A section is live exactly when a path of closed switches and transformers reaches a
  source. Otherwise it's grounded if closed switches alone reach a closed ground switch, and
  isolated if they don't.
- **Stops.** A step is refused exactly when it would connect a supply to ground, or for one of the
  three permit reasons above. Opening a switch never connects a supply to ground. A lock is given
  as the reason ahead of any other. That stop is for just the permits that hold the lock, and a stop
  for a lost ground is for just those that would lose it.
- **Steps.** They're taken in the sheet's order. A refused step changes nothing, and is the last.
  Any other `open` or `close` sets just its own switch, and knows whether it was already in that
  position. Issuing or cancelling a permit moves no switch.
- **Permits.** A permit locks exactly the switches that are described above, and stays as it was
  issued until it's cancelled. Until then, its whole work area is grounded, and nothing that it
  locked moves, including a breaker or switch that it names. Its locks alone keep every supply off
  the work area, however the other switches are set.
- **Restores.** A restore that runs to its end leaves every switch in its starting position. On the
  way, it only returns the farm to how it was at some earlier point, so it's never stopped for
  grounding a supply. A permit in force can still stop it short.
- **Crops.** A panel's crop, or its `--whole` view, has room for all of these:
  - the step's switch, and every section that changed, with its equipment and labels
  - when a permit is issued or cancelled, its work area and its locks
  - at a STOP for grounding a supply, the source, the ground switch and the route that was found
  - at any other STOP, the work areas concerned
  - the whole of any locked switch that the crop reaches, and the room set aside for its padlock.
- **Lost output.** If a print to standard output, a save, a removal or the making of the folder
  fails, the exit code is 3. After a failed print, no other is tried.

The proofs about a farm begin after the sheet has been read, and end before anything is worded or
drawn. So they don't show that the farm is the one that you wrote, or that the words and panels
report it truly. Nor is it proved that the program never crashes, and the rules above are for runs
that don't.

### What's only tested

The rest is tested on hand-written and generated farms, some of which start with closed ground
switches.
- **Reading a sheet.** Tests cover dividing it into sections, setting the starting positions,
  finding each permit's work area and the equipment that it names, and handing each step's result to
  its panel and to the next step. Sheets are compared with a separate, simpler model, with permits
  and without.
- **A restore's steps.** There's just one for each move, last first, with the right note. A restore
  with nothing to reverse is refused.
- **The size of a crop.** A small change gets a small crop, with some surroundings. Showing the
  whole farm would satisfy the proof.
- **The layout.** The cables of a section touch, those of different sections meet only at a hop, a
  branch has a dot, bars and strings have their own names, and no labels or symbols overlap.
- **The ink.** A small SVG viewer, src/viewer.tests, reads panels back and finds the color at a
  point. It has no fonts, and takes each column of ASCII text to be about 0.6 of the text's size.
  - Bars, cables, hops, turbines and windings look as the table above says for their states. The
    states look different even without color, and the key gives each its right name.
  - Each breaker, blade and label shows its switch's position, and a hop is an arch.
  - Each thing is drawn within the room that a crop leaves for it, and touches nothing that it isn't
    wired to.
  - A panel shows the crop that it was given, at one scale, and equipment keeps its coordinates.
  - The thumbnail shows each state and where the crop is. It has a clear gap at each open breaker
    and switch, and a frame that touches no cable, or else the line that says it's only an overview.
  - The highlight marks just what the step did.
  - Just the locked switches have padlocks, and just the work areas in force are hatched. Both marks
    are in dark ink and in the key, and hide no state, label or position.
  - A title or a note is marked to read in the direction of its first letter, on every row. Putting
    the letters in that order is left to the program that shows the panel.
  - The command saves exactly the panels that were read back.
- **The words.** A STOP names a closed path through the fewest devices, and whole printouts are
  compared with what they should say.
- **The command.** Tests cover exit codes 0, 1 and 2, the removal of old panels, and the message
  about a failed write. The same panels are saved whichever print fails, and standard error then
  reports the loss. The sheet at the top of this page prints just what's shown there.
- **Paper.** Panels of a dozen shapes print whole on one page, with every letter. test/print.py
  prints them from Chromium, and is skipped if there's none. No other browser has been tried.

## Working on the program

NOTES.md has the rules that must always hold. A module's tests are beside it in src/, the tests of
the whole command are in src/command/ by subject, and the scripts in test/ run the built program.
These two commands check a change:

    stet prove --thorough
    stet test --thorough --scripts
