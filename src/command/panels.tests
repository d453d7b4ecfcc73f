// The panels that --out saves.
import server/scenarios { CommandResult, read_file, run_command, write_file }
import ../farms
import ../main { saved, supply_stop, with_sheet }
import ../scenes { Framing }
import ../viewer
import ./samples { backup_string, one_string, ring_farm, split_string, unsafe_steps }

with scenarios

// The diagram's place on the page and its window, and then what's drawn in it.
fn diagram_in(name: Str) -> (Text, Text) {
  (tag, rest) = (saved(name).cut_text("<svg id=\"diagram\"").1 else "").cut('>')
  (tag, (rest else "").cut_text("</svg>").0)
}

// The start of each label, which has its coordinates and its name.
fn labels_in(name: Str) -> List<Text> {
  diagram_in(name).1
    .lines()
    .filter(line => line.starts_with("<text"))
    .map(line => Text(line.cut_text("<tspan").0))
}

fn has_warning(name: Str) -> Bool { saved(name).contains(">Overview only: gaps may not show.<") }

// The lines of a panel that have one of these words, and whether each reads from right to left.
fn lines_with(words: [Str], name: Str) -> List<(Text, Bool)> {
  viewer.view(saved(name)).words
    .filter(line => words.any(word => line.text.contains(word)))
    .map(line => (line.text, line.is_right_to_left))
}

// Other modules' tests look at the ink of these scenes, so this ties them to what the command
// saves.
fn expect_scenes_saved(text: Str, framing: Framing) {
  write_file("in", text)
  ran = run_command(if framing == :whole { "in -o out --whole" } else { "in -o out" })
  var count = 0, is_stopped = false, entries = ""
  scenes.each_scene(text, framing, scene => {
    expect saved("step-{count.zero_pad(2)}.svg") == scene.svg
    entries.add(scene.account.entry())
    is_stopped = scene.frame.is_stop()
    count += 1
  })

  expect read_file("out/step-{count.zero_pad(2)}.svg") is none
  expect ran.stdout.cut('\n').1 == entries and ran.exit_code == if is_stopped { 1 } else { 0 }
}

const long_steps = "string C from West\n"
  + List.filled_by(12, at => "switch SC{at}\nturbine C{at}\n").join("")
  + "open SC11\nopen QA\nclose L"

test "a panel is saved for the start and each step, and none after a stop" {
  with_sheet(ring_farm + "open QA\nclose GA\nclose L\nopen L", () => {
    expect run_command("in --out out").exit_code == 1
    expect saved("step-00.svg").contains("<title>Starting state</title>")
    expect saved("step-02.svg").contains("Now grounded: A1, cable SA/L.")
    expect saved("step-03.svg").contains("<title>STOP. Step 3 of 4: Close switch L</title>")
    expect saved("step-03.svg").contains(">L<tspan fill='#66727f'> open<")
    expect read_file("out/step-04.svg") is none
  })
}

test "what's saved and printed is each scene in turn" (seed: u64, framing: Framing) {
  with_sheet("", () => {
    expect_scenes_saved(scenes.showroom, framing)
    expect_scenes_saved(scenes.permit_showroom, framing)
    expect_scenes_saved(farms.busy_plan(seed).safe_farm().text, framing)
  })
}

test "an earlier run's panels are removed, and other files are left" {
  with_sheet(ring_farm + "open QA\nopen QB", () => {
    expect run_command("in -o out").exit_code == 0
    write_file("out/step-notes.svg", "mine")
    write_file("in", ring_farm + "close GA\nopen QB")
    expect run_command("in -o out").exit_code == 1
    expect read_file("out/step-02.svg") is none and saved("step-notes.svg") == "mine"
  })
}

test "equipment keeps its coordinates as the window moves" {
  with_sheet(ring_farm + long_steps, () => {
    expect run_command("in -o out").exit_code == 0
    everything = labels_in("step-00.svg")
    for name in ["step-01.svg", "step-02.svg", "step-03.svg"] {
      labels = labels_in(name)
      expect 0 < labels.size <= everything.size and labels.all(label => everything.has(label))
    }

    expect labels_in("step-01.svg").any(label => label.ends_with(">SC11"))
    expect not labels_in("step-01.svg").any(label => label.ends_with(">QA"))
  })
}

test "with --whole, equipment keeps its place on the page" {
  with_sheet(ring_farm + long_steps, () => {
    expect run_command("in -o out --whole").exit_code == 0
    for name in ["step-01.svg", "step-02.svg", "step-03.svg"] {
      expect diagram_in(name).0 == diagram_in("step-00.svg").0
      expect labels_in(name) == labels_in("step-00.svg")
    }
  })
}

test "a STOP panel that's wider than the paper keeps its full size on screen" {
  var text = "title Twelve strings\nbar W\nsource Grid to W\n"
  for at in 1..=12 {
    text.add("string S{at} from W\nbreaker Q{at}\nground G{at}\n")
    for turbine in 1..=7 { text.add("turbine T{at}-{turbine}\n") }
    if at % 2 == 0 { text.add("link S{at - 1} to S{at}\nswitch L{at / 2} open\n") }
  }

  with_sheet(text + "open Q12\nclose G12\nclose L6\n", () => {
    expect run_command("in --out out") == CommandResult {
      exit_code: 1,
      stderr: supply_stop,
      stdout: """
        Twelve strings

        Starting state
          Sections: 13 live, 0 isolated, 0 grounded.
          Open points: L1, L2, L3, L4, L5, L6.
          Closed ground switches: none.

        Step 1 of 3: Open breaker Q12
          Now isolated: T12-1, T12-2, T12-3, T12-4, T12-5, T12-6, T12-7.

        Step 2 of 3: Close ground switch G12
          Now grounded: T12-1, T12-2, T12-3, T12-4, T12-5, T12-6, T12-7.

        Step 3 of 3: Close switch L6
          STOP: this would connect source Grid to ground through G12, by way of Q11, L6.
          L6 stays open, and the sequence ends here.

        """,
    }

    expect viewer.view(saved("step-03.svg")).page.width() == 2554
  })
}

test "a wide farm's panels say that the thumbnail is an overview, and its words don't" {
  with_sheet(farms.wide_farm(64), () => {
    links = List.filled_by(32, at => "L{at + 1}").join(", ")
    expect run_command("in --out out") == CommandResult {
      stdout: """
        Wide farm

        Starting state
          Sections: 65 live, 0 isolated, 0 grounded.
          Open points: {links}.
          Closed ground switches: none.

        Step 1 of 1: Open breaker Q1
          Now isolated: W1.

        """,
    }

    expect ["step-00.svg", "step-01.svg"].all(has_warning)
  })
}

test "a small farm's panels don't say that the thumbnail is an overview" {
  text = "title Backfeed\n{one_string}{backup_string}switch L open\n{unsafe_steps}"

  with_sheet(text, () => {
    expect run_command("in --out out") == CommandResult {
      exit_code: 1,
      stderr: supply_stop,
      stdout: """
        Backfeed

        Starting state
          Sections: 3 live, 0 isolated, 0 grounded.
          Open points: L.
          Closed ground switches: none.

        Step 1 of 4: Close switch L
          No section changes state.

        Step 2 of 4: Open breaker QA
          No section changes state.

        Step 3 of 4: Close ground switch GA
          STOP: this would connect source Grid to ground through GA, by way of QB, L.
          GA stays open, and the sequence ends here.

        """,
    }

    for number in 0..4 { expect not has_warning("step-0{number}.svg") }
  })
}

test "names and notes can't inject markup" {
  with_sheet(ring_farm + "switch <b>&\nopen <b>&: </svg>", () => {
    expect run_command("in -o out").exit_code == 0
    svg = saved("step-01.svg")
    expect svg.contains("&lt;b&gt;&amp;")
      and svg.contains("&lt;/svg&gt;")
      and not svg.contains("<b>")
  })
}

test "a Hebrew note reads from right to left, and is printed as it was written" {
  text = split_string + """
    open QA
    close GA: הפעל את QA לפני GA
    restore: הפעל את GA לפני QA
    """

  with_sheet(text, () => {
    expect run_command("in --out out") == CommandResult {
      stdout: """
        Switching sheet

        Starting state
          Sections: 3 live, 0 isolated, 0 grounded.
          Open points: none.
          Closed ground switches: none.

        Step 1 of 4: Open breaker QA
          Now isolated: A1, A2.

        Step 2 of 4: Close ground switch GA
          הפעל את QA לפני GA
          Now grounded: A1, A2.

        Step 3 of 4: Open ground switch GA
          Undoes step 2. הפעל את GA לפני QA
          Now isolated: A1, A2.

        Step 4 of 4: Close breaker QA
          Undoes step 1.
          Now live: A1, A2.

        """,
    }

    expect lines_with(["את"], "step-02.svg") == [("הפעל את QA לפני GA", true)]
    expect lines_with(["את", "Undoes"], "step-03.svg")
      == [("Undoes step 2.", false), ("הפעל את GA לפני QA", true)]
  })
}
