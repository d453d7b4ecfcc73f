# Wind Farm Switching Sheets

Lays out a wind farm's single-line diagram once, and draws an SVG training panel for each switching
step, showing which sections are live, isolated and grounded. It stops at a step that would connect
a supply to ground. It's for rehearsal on paper, and knows nothing of load, phase or interlocks.

    stet build
    tmp/main examples/cable-repair.sheet --out tmp/repair
    tmp/main examples/backfeed-trap.sheet --out tmp/trap --whole

It prints what each step does. With `--out`, it also saves `step-00.svg` for the starting state,
and then a panel for each step. It first removes any `step-NN.svg` files from that folder. Panels
are cropped around the change, beside a thumbnail of the whole farm, unless you pass `--whole`.

A thumbnail that's under a quarter of full size has the line "Overview only: gaps may not show."
below it, and can't be trusted for the wiring. That's when the whole drawing, as the starting panel
shows it, is more than 1,152 pixels wide or 880 tall. Any other thumbnail has a gap of at least 4
pixels at every open breaker and switch.

| State | Drawn as | Meaning |
|-|-|-|
| live | solid red | A closed path reaches a source. |
| isolated | dashed blue | It's cut off from every source, but isn't grounded. |
| grounded | green with a yellow core | Closed switches join it to a closed ground switch. |

A step that would ground a supply gets a red STOP panel, which shows the switch still open and the
way that the fault would take. The second example ends with one.

The exit code is 0 if every step was carried out, 1 after a stop, 2 for a mistake in the sheet or
the options, and 3 if output couldn't be written. If printing fails, as it may after `| head`, a run
with `--out` prints no more but still saves every panel. It then says on standard error that the
output is incomplete, and also if the sequence was stopped, and exits with 3. Without `--out`, it
ends there.

## Writing a sheet

    title Work on string A
    bar West

    source Grid to West
      transformer T1

    string A from West
      breaker QA
      ground GA
      turbine A1

    string B from West
      breaker QB
      turbine B1

    link A to B
      switch LAB open

    open QA: Check that the backup link is open too.
    close GA

| Line | What it declares |
|-|-|
| `title TEXT` | The heading of every panel. |
| `bar NAME` | A supply bar. Bars are drawn from left to right. |
| `source NAME to BAR` | A source, and a cable from it to a bar. |
| `string NAME from BAR` | A cable that hangs from a bar. |
| `link STRING to STRING` | A backup link between the ends of two strings. |
| `tie BAR to BAR` | A cable between two bars. |
| `transformer NAME`, `turbine NAME` | Equipment on the cable that was declared just above, in order from its start. |
| `breaker NAME`, `switch NAME` | A switch in that cable. It starts closed, unless `open` follows. |
| `ground NAME` | A switch from that cable to ground. It starts open, unless `closed` follows. |
| `open NAME`, `close NAME` | A step. A colon and a note for the trainee may follow. |

A name is one word with no colon, is used for one thing, and is declared before it's mentioned.
A switch needs a name even if no step uses it, so `switch open` is refused.
Indentation is optional, and a line that begins with `#` is a comment.

## What's proved, and what's tested

Proved, for any circuit of sections and switches:
- A section's state is live exactly when a path of closed switches and transformers reaches a
  source. Otherwise it's grounded exactly when closed switches alone reach a closed ground switch,
  and isolated if they don't.
- A step is refused exactly when it would leave a closed ground switch on a live section, so opening
  a switch never is. A refused step changes nothing, and no step is carried out after it. Any other
  sets just its own switch, and counts as "already there" exactly when the switch was. Steps are
  taken in the sheet's order.
- The window that a step's panel is given, cropped or `--whole`, holds its switch, the cables of
  every section that changed, and the equipment on them with its labels. At a STOP, it holds the
  source, the ground switch and the sections of the route that was found. This is about the
  rectangles that the layout gives those things, with 6 pixels to spare on each side.

Also proved, for any run that doesn't panic: if a print to standard output, a save, a removal or the
making of the folder fails, the exit code is 3. After a failed print, no other is tried.

The proofs about a farm start from the circuit, and stop at the states and the window. Nothing is
proved about the sheet's text or the SVG, or that the program never panics. Indexes and sums that
the compiler can't prove safe are checked as it runs.

Only tested, on hand-written and generated farms, some of which start with closed ground switches:
- Reading a sheet, dividing it into sections, and handing each step's result to its panel and to the
  next step. Sheets are played against a slow model.
- That a small change gets a small window, with some surroundings. The whole farm would satisfy the
  proof.
- The layout: the cables of a section touch, those of different sections meet only at a hop, a
  branch has a dot, bars and strings have their own names, and no labels or symbols overlap.
- The ink. A small SVG viewer, src/viewer.tests, reads panels back and finds the color at a point.
  - Bars, cables, hops, turbines and windings look as the table above says for their states. The
    states look different even without color, and the key gives each its right name.
  - Each breaker, blade and label shows its switch's position, and a hop is an arch.
  - Ink stays within 6 pixels of its rectangle, and touches nothing that it isn't wired to.
  - A panel shows the window that it was given, at one scale, and equipment keeps its coordinates.
  - The thumbnail shows each state and the window. It has a clear gap at each open breaker and
    switch, or else the line that says it's only an overview.
  - The highlight marks just what the step did.
  - The command saves exactly the panels that were read back.
- That a STOP names a closed path through the fewest devices, the printed words, the removal of old
  panels, and that a failed write is reported.
- That the same panels are saved whichever print fails, and what standard error then says.

The viewer has no fonts. It takes ASCII text to be monospaced, at about 0.6 of its size for each
column. Any other line has to be fitted to its room by SVG's `textLength`, so it could still overrun
in a program that ignores that.
