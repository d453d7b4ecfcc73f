# Wind Farm Switching Sheets

Lays out a wind farm's single-line diagram once, and draws an SVG training panel for each switching
step, showing which sections are live, isolated and grounded. It stops at a step that would connect
a supply to ground, or break a permit to work. It's for rehearsal on paper, and knows nothing of
load, phase or interlocks.

    stet build
    tmp/main examples/cable-repair.sheet --out tmp/repair
    tmp/main examples/backfeed-trap.sheet --out tmp/trap --whole
    tmp/main examples/two-permits.sheet --out tmp/permits
    tmp/main examples/restore-supply.sheet --out tmp/restore

It prints what each step does. With `--out`, it also saves `step-00.svg` for the starting state,
and then a panel for each step. It first removes any `step-NN.svg` files from that folder. Panels
are cropped around the change, beside a thumbnail of the whole farm, unless you pass `--whole`.

A thumbnail that's under a quarter of full size has the line "Overview only: gaps may not show."
below it, and can't be trusted for the wiring. That's when the whole drawing, as the starting panel
shows it, is more than 1,152 pixels wide or 880 tall. Any other thumbnail has a gap of at least 4
pixels at every open breaker and switch.

| State | Drawn as | Meaning |
|-|-|-|
| live | solid red | A closed path reaches a source. |
| isolated | dashed blue | It's cut off from every source, but isn't grounded. |
| grounded | green with a yellow core | Closed switches join it to a closed ground switch. |

A step that would ground a supply gets a red STOP panel, which shows the switch still open and the
way that the fault would take. The second example ends with one.

The exit code is 0 if every step was carried out, 1 after a stop, 2 for a mistake in the sheet or
the options, and 3 if output couldn't be written. If printing fails, as it may after `| head`, a run
with `--out` prints no more but still saves every panel. It then says on standard error that the
output is incomplete, and also if the sequence was stopped, and exits with 3. Without `--out`, it
ends there.

## Writing a sheet

    title Work on string A
    bar West

    source Grid to West
      transformer T1

    string A from West
      breaker QA
      ground GA
      turbine A1

    string B from West
      breaker QB
      turbine B1

    link A to B
      switch LAB open

    open QA: Check that the backup link is open too.
    close GA

| Line | What it declares |
|-|-|
| `title TEXT` | The heading of every panel. |
| `bar NAME` | A supply bar. Bars are drawn from left to right. |
| `source NAME to BAR` | A source, and a cable from it to a bar. |
| `string NAME from BAR` | A cable that hangs from a bar. |
| `link STRING to STRING` | A backup link between the ends of two strings. |
| `tie BAR to BAR` | A cable between two bars. |
| `transformer NAME`, `turbine NAME` | Equipment on the cable that was declared just above, in order from its start. |
| `breaker NAME`, `switch NAME` | A switch in that cable. It starts closed, unless `open` follows. |
| `ground NAME` | A switch from that cable to ground. It starts open, unless `closed` follows. |
| `open NAME`, `close NAME` | A step. A colon and a note for the trainee may follow. |
| `permit NAME at PLACE` | A step that issues a permit to work, under a new name. It may have a note. |
| `cancel NAME` | A step that cancels an earlier permit that's still in force. It may have a note. |
| `restore` | The steps that lead back to the starting positions. It may have a note. |

A name is one word with no colon, is used for one thing, and is declared before it's mentioned.
A switch needs a name even if no step uses it, so `switch open` is refused.
Indentation is optional, and a line that begins with `#` is a comment.

## Permits to work

A permit's work area is the section that holds the bar, turbine or ground switch that it names, or
both sides of a transformer, breaker or switch. Its zone is that area, and all that's joined to it
through closed breakers, closed switches and transformers. It locks each open breaker or switch with
just one side in the zone, and each closed ground switch in the zone. Permits may overlap, and a
switch stays locked until the last one that holds it is cancelled.

The sequence stops, with a red panel and exit code 1, at:
- a permit whose work area isn't all grounded
- a step that would move a locked switch, even if the far side is dead or another ground stays on
- any other step that would leave part of a work area ungrounded.

A run that isn't stopped ends by naming any permits that are still in force, and exits with 0.

A panel names the permits in force after its step. In its diagram, their work areas are hatched, and
each locked switch has a padlock: after the label of an open one, and beside the blade of a ground
switch. The third example goes from isolation, through two overlapping permits, to restored supply.

## Restoring the supply

A `restore` line writes the way back. It stands for the reverse of each earlier `open` or `close`
that moved a switch, last first, back to the start of the sheet or to the previous `restore`. A
switch that moved twice is moved back twice. A step that found its switch already in position isn't
reversed. A `restore` with nothing to reverse is a mistake in the sheet.

    open QA
    close GA
    restore: The crew is clear.

Its steps are numbered, counted, printed and drawn like written ones. Each names the step that it
reverses, and the first also has the line's note:

    Step 3 of 4: Open ground switch GA
      Undoes step 2. The crew is clear.
      Now isolated: A1.

    Step 4 of 4: Close breaker QA
      Undoes step 1.
      Now live: A1.

More steps may follow, so a sheet can hold several exercises, as the fourth example does.

A restore neither issues nor cancels a permit, so cancel yours first. Otherwise the sequence stops,
short of the starting positions, at any step that would move a locked switch or take the ground off
the work.

## What's proved, and what's tested

Proved, for any circuit of sections and switches:
- A section's state is live exactly when a path of closed switches and transformers reaches a
  source. Otherwise it's grounded exactly when closed switches alone reach a closed ground switch,
  and isolated if they don't.
- A step is refused exactly when it would leave a closed ground switch on a live section, which
  opening a switch never does, or for one of the three permit reasons above. A lock is reported in
  place of any other reason. A stop for a lock or a lost ground is for just the permits concerned.
- A refused step changes nothing, and no step is carried out after it. Any other `open` or `close`
  sets just its own switch, and counts as "already there" exactly when the switch was. Issuing or
  cancelling a permit moves no switch. Steps are taken in the sheet's order.
- A permit locks exactly the switches that are described above, and no step but its own cancellation
  changes or removes it. Until then, its whole work area is grounded, and nothing that it locked
  moves. Those locks alone keep every supply off the work area, however the other switches are set.
- Once a restore's steps are all carried out, every switch is in its starting position. Each of them
  leads to an arrangement that the sheet was in before that restore, and a step that does so is
  never stopped for grounding a supply.
- The window that a step's panel is given, cropped or `--whole`, holds its switch, the cables of
  every section that changed, and the equipment on them with its labels. At a STOP, it holds the
  source, the ground switch and the sections of the route that was found, or else the work areas of
  the permits concerned. At an issue or a cancellation, it holds the permit's work area and locks.
  A crop that reaches any locked switch holds all of it. This is about the rectangles that the
  layout gives those things, with 6 pixels to spare on each side.

Also proved, for any run that doesn't panic: if a print to standard output, a save, a removal or the
making of the folder fails, the exit code is 3. After a failed print, no other is tried.

The proofs about a farm start from the circuit, the work areas and the steps that were read, and stop
at the states and the window. Nothing is proved about the sheet's text or the SVG, or that the
program never panics. Indexes and sums that the compiler can't prove safe are checked as it runs.

Only tested, on hand-written and generated farms, some of which start with closed ground switches:
- Reading a sheet, dividing it into sections, finding each permit's work area, and handing each
  step's result to its panel and to the next step. Sheets are played against a slow model, with
  permits and without.
- That a restore has just one step for each move, last first, with the right note, and when there's
  nothing to restore. The slow model writes those steps out by hand. That the circuit starts in the
  sheet's positions, which the proof about a restore relies on, is only tested too.
- That a small change gets a small window, with some surroundings. The whole farm would satisfy the
  proof.
- The layout: the cables of a section touch, those of different sections meet only at a hop, a
  branch has a dot, bars and strings have their own names, and no labels or symbols overlap.
- The ink. A small SVG viewer, src/viewer.tests, reads panels back and finds the color at a point.
  - Bars, cables, hops, turbines and windings look as the table above says for their states. The
    states look different even without color, and the key gives each its right name.
  - Each breaker, blade and label shows its switch's position, and a hop is an arch.
  - Ink stays within 6 pixels of its rectangle, and touches nothing that it isn't wired to.
  - A panel shows the window that it was given, at one scale, and equipment keeps its coordinates.
  - The thumbnail shows each state and the window. It has a clear gap at each open breaker and
    switch, or else the line that says it's only an overview.
  - The highlight marks just what the step did.
  - Just the locked switches have padlocks, and just the work areas in force are hatched. Both marks
    are in dark ink and in the key, and hide no state, label or position.
  - The command saves exactly the panels that were read back.
- That a STOP names a closed path through the fewest devices, the printed words, the removal of old
  panels, and that a failed write is reported.
- That the same panels are saved whichever print fails, and what standard error then says.

The viewer has no fonts. It takes ASCII text to be monospaced, at about 0.6 of its size for each
column. Any other line has to be fitted to its room by SVG's `textLength`, so it could still overrun
in a program that ignores that.
