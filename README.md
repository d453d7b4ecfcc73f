# Wind Farm Switching Sheets

Lays out a wind farm's single-line diagram once, and draws an SVG training panel for each switching
step, showing which sections are live, isolated and grounded. It stops at a step that would connect
a supply to ground. It's for rehearsal on paper, and knows nothing of load, phase or interlocks.

    stet build
    tmp/main examples/cable-repair.sheet --out tmp/repair
    tmp/main examples/backfeed-trap.sheet --out tmp/trap --whole

It prints what each step does. With `--out`, it also saves `step-00.svg` for the starting state,
and then a panel for each step. It first removes any `step-NN.svg` files from that folder. Panels
are cropped around the change, beside a thumbnail of the whole farm, unless you pass `--whole`.

| State | Drawn as | Meaning |
|-|-|-|
| live | solid red | A closed path reaches a source. |
| isolated | dashed blue | It's cut off from every source, but isn't grounded. |
| grounded | green with a yellow core | Closed switches join it to a closed ground switch. |

A step that would ground a supply gets a red STOP panel, which shows the switch still open and the
way that the fault would take. The second example ends with one.

The exit code is 0 if every step was carried out, 1 after a stop, 2 for a mistake in the sheet or
the options, and 3 if output couldn't be written.

## Writing a sheet

    title Work on string A
    bar West

    source Grid to West
      transformer T1

    string A from West
      breaker QA
      ground GA
      turbine A1

    string B from West
      breaker QB
      turbine B1

    link A to B
      switch LAB open

    open QA: Check that the backup link is open too.
    close GA

| Line | What it declares |
|-|-|
| `title TEXT` | The heading of every panel. |
| `bar NAME` | A supply bar. Bars are drawn from left to right. |
| `source NAME to BAR` | A source, and a cable from it to a bar. |
| `string NAME from BAR` | A cable that hangs from a bar. |
| `link STRING to STRING` | A backup link between the ends of two strings. |
| `tie BAR to BAR` | A cable between two bars. |
| `transformer NAME`, `turbine NAME` | Equipment on the cable that was declared just above, in order from its start. |
| `breaker NAME`, `switch NAME` | A switch in that cable. It starts closed, unless `open` follows. |
| `ground NAME` | A switch from that cable to ground. It starts open, unless `closed` follows. |
| `open NAME`, `close NAME` | A step. A colon and a note for the trainee may follow. |

A name is one word with no colon, is used for one thing, and is declared before it's mentioned.
Indentation is optional, and a line that begins with `#` is a comment.

## What's proved, and what's tested

Proved, for any circuit of sections and switches:
- A section's state is live exactly when a path of closed switches and transformers reaches a
  source. Otherwise it's grounded exactly when closed switches alone reach a closed ground switch,
  and isolated if they don't.
- A step is refused exactly when it would leave a closed ground switch on a live section. A refused
  step changes nothing, and no step is carried out after it. Any other sets just its own switch.
- The window that's chosen for a step holds the rectangles that the layout gives for its switch,
  and for every cable whose state changed. That the ink stays inside those was only checked by eye.

Only tested:
- Reading a sheet and dividing it into sections. Generated sheets are played against a slow model.
- The layout: on generated farms, the cables of a section touch, those of different sections meet
  only at a hop, and no labels or symbols overlap.
- That the SVG shows each state and window as they were worked out, that the states look different
  even without color, and that equipment has the same coordinates in every panel.
- The route that a STOP panel names, the printed words, and the removal of old panels.
