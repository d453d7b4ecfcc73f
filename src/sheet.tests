const every_kind_of_line = """
  # A comment
  title  Cable   repair
  bar West
  bar East
  source Grid to West
    transformer T1
  tie West to East
    breaker BC open

  string A from West
    switch SA
    ground GA
    turbine A1
  string B from East
    ground GB closed
  link B to A
  open SA: Permit #4:  cable fault
  close GA
  """

test "every kind of line is read" {
  sheet = parse(every_kind_of_line)
  expect sheet.title == "Cable repair" and sheet.bars == ["West", "East"]
  expect sheet.runs == [
    Run { route: :supply(0), equipment: [0, 1] },
    Run { route: :tie(0, 1), equipment: [2] },
    Run { route: :string("A", 0), equipment: [3, 4, 5] },
    Run { route: :string("B", 1), equipment: [6] },
    Run { route: :link(3, 2) },
  ]

  expect sheet.equipment.map(item => "{item.kind.name} {item.name}").join(", ")
    == "source Grid, transformer T1, breaker BC, switch SA, ground GA, turbine A1, ground GB"
  expect sheet.equipment.filter(item => item.kind.is_switch).map(item => item.position)
    == [:open, :closed, :open, :closed]
  expect sheet.steps == [
    Step { action: :operate(3, :open), note: "Permit #4: cable fault" },
    Step { action: :operate(4, :closed), note: "" },
  ]
}

test "a sheet that was saved on Windows reads the same" {
  expect parse("\u{feff}" + every_kind_of_line.replace("\n", "\r\n")) == parse(every_kind_of_line)
}

fn mistake_in(last_line: Str) -> Text {
  _ = parse("bar W\nstring A from W\nturbine A1\nbreaker Q\n{last_line}") catch mistake {
    return "{mistake.line else 0}: {mistake.message}"
  }

  "none"
}

test "a mistake is reported with its line" {
  expect mistake_in("bar A1") == "5: the name A1 is already taken"
  expect mistake_in("bar a:b") == "5: a name can't have a colon in it"
  expect mistake_in("bar") == "5: expected `bar NAME`"
  expect mistake_in("bar \u{1b}[0m") == "5: this line has a control character in it"
  expect mistake_in("string B from X") == "5: nothing above this line is named X"
  expect mistake_in("source G to A") == "5: A isn't a bar"
  expect mistake_in("link A to W") == "5: W isn't a string"
  expect mistake_in("link A to A") == "5: a link joins two different strings"
  expect mistake_in("tie W to W") == "5: a tie joins two different bars"
  expect mistake_in("turbine A2 open") == "5: expected `turbine NAME`"
  expect mistake_in("switch S shut") == "5: expected `switch NAME [open|closed]`"
  expect mistake_in("open A1") == "5: A1 isn't a switch"
  expect mistake_in("open W") == "5: W isn't a switch"
  expect mistake_in("close Q now") == "5: expected `close SWITCH` or `close SWITCH: NOTE`"
  expect mistake_in("bar E\nswitch S") == "6: a switch belongs under a source, string, link or tie"
  expect mistake_in("title a\ntitle b") == "6: the sheet already has a title"
  expect mistake_in("earth G").starts_with("5: a line can't begin with `earth`")
  expect parse("") fails Mistake { line: none, .. }
}

test "a damaged sheet is read or refused, and never panics" (position: u16, new_byte: u8?) {
  var bytes = copy every_kind_of_line.bytes
  at = Int(position) % bytes.size
  if new_byte is some(byte) { bytes[at] = byte } else { bytes.truncate(at) }
  _ = parse(bytes.utf8_lossy()) catch mistake { expect not mistake.message.is_empty() }
}

test "a line of any white space is blank" {
  expect parse("bar W\n \t\u{b}\u{c}\r\r\n").bars == ["W"]
}

test "a step can't hide behind a carriage return in a note or a comment" {
  line = each("open Q: Lock it.\rclose Q", "# Now restore it.\rclose Q", "# \u{1b}[2J")
  expect mistake_in(line) == "5: this line has a control character in it"
  expect mistake_in("\topen\tQ:\tLock it.\r\r\n") == "none"
}

// A word processor or a web page puts in a no-break space, and a Japanese keyboard a wide one.
test "a position that follows any kind of space isn't taken for part of the name" {
  space = each("\u{a0}", "\u{2003}", "\u{202f}", "\u{3000}")
  sheet = parse("bar W\nstring A from W\nswitch L{space}open\nground G{space}closed")
  expect sheet.equipment.map(item => (item.name, item.position)) == [("L", :open), ("G", :closed)]
}

test "any kind of space can indent a line or part its words, and a note keeps its own" {
  space = each("\u{a0}", "\u{2003}", "\u{202f}", "\u{3000}")
  (farm, _) = every_kind_of_line.cut_text("open SA")
  expect parse(space + farm.replace(" ", space)) == parse(farm)
  expect parse("{farm}open{space}SA{space}: 33{space}kV").steps
    == [Step { action: :operate(3, :open), note: "33{space}kV" }]
}

test "a switch whose name was left out isn't named for its position" {
  expect mistake_in("switch open") == "5: expected a name before `open`"
  expect mistake_in("ground closed") == "5: expected a name before `closed`"
}

test "however a line is put together, a switch starts in the position that the line ends with" {
  kind = each(Kind.all.filter(kind => kind.is_switch))
  before = each("", "L", "open", "closed", "L M", "L open", "L closed")
  position = each(Position.all)
  line = "{kind.name} {before} {position.name}".replace(" ", each(" ", "\t", "\u{a0}"))
  sheet = parse("bar W\nstring A from W\n{line}") catch _ {
    expect before != "L"
    return
  }

  expect sheet.equipment.map(item => item.position) == [position]
}

test "in any mix of capitals, a switch starts in the position that its line ends with, or is refused" (
  capitals: [Bool; 6],
) {
  position = each(Position.all)
  var word = ""
  for at, letter in position.name.char_list() {
    word.push_char(if capitals[at] { unicode.upper_char(letter) } else { letter })
  }

  for kind in Kind.all.filter(kind => kind.is_switch) {
    for typed in [word, "{word}\u{200b}"] {
      expect mistake_in("{kind.name} {typed}") == "5: expected a name before `{typed}`"
    }

    for name in ["L", word] {
      sheet = parse("bar W\nstring A from W\n{kind.name} {name} {word}") catch _ {
        expect word != position.name
        continue
      }

      expect sheet.equipment.map(item => item.position) == [position]
    }
  }

  expect mistake_in("turbine {word}") == "none" and mistake_in("switch {word}1") == "none"
}

test "two names that look the same are one name" {
  expect mistake_in("switch Q\u{200b}") == "5: the name Q\u{200b} is already taken"
  expect mistake_in("switch \u{c5}1\nswitch A\u{30a}1") == "6: the name A\u{30a}1 is already taken"
  expect mistake_in("switch \u{c5}1\nopen A\u{30a}1") == "none"
  expect mistake_in("switch \u{200b} open") == "5: a name can't be invisible"
}

// What a sheet says apart from its names, or else the line at which it's refused.
fn meaning(text: Str) -> (List<Position>, List<Size>, List<Step>, Int?) {
  sheet = parse(text) catch mistake { return ([], [], [], mistake.line) }
  ends = sheet.runs.flat_map(run => match run.route {
    :supply(bar) | :string(_, bar) => List.filled(1, bar)
    :link(from, to) | :tie(from, to) => [from, to]
  })

  (sheet.equipment.map(item => item.position), ends, sheet.steps, none)
}

test "wherever a name is used, a spelling that looks the same means the same" {
  farm = "bar Vä\nbar Öst\nstring Å from Vä\nswitch Qé\nstring Ø from Öst\n"
  (line, name) = each(
    ("bar _", "Vä"),
    ("turbine _", "Qé"),
    ("switch _", "open"),
    ("source G to _", "Öst"),
    ("string S from _", "Öst"),
    ("link _ to Ø", "Å"),
    ("link Å to _", "Å"),
    ("tie Vä to _", "Öst"),
    ("tie _ to Vä", "Vä"),
    ("open _: Lock it.", "Qé"),
    ("permit P at _", "Öst"),
    ("permit _ at Qé", "Vä"),
  )

  hidden = each("", "\u{ad}", "\u{200b}", "\u{200d}", "\u{2060}", "\u{fe0f}", "\u{feff}")
  look_alike = each(name + hidden, hidden + unicode.nfd(name))
  expect meaning(farm + line.replace("_", look_alike)) == meaning(farm + line.replace("_", name))
}

test "a permit declares a name, and is a step" {
  sheet = parse("bar W\nstring A from W\nturbine A1\npermit P at A1: At 9:00.\npermit at at W")
  expect sheet.permits
    == [Job { name: "P", place: :equipment(0) }, Job { name: "at", place: :bar(0) }]
  expect sheet.steps
    == [Step { action: :issue(0), note: "At 9:00." }, Step { action: :issue(1), note: "" }]
}

test "a permit needs a new name, and a place that can be worked at" {
  no_place = "isn't a bar, turbine, transformer, breaker or switch"
  expect mistake_in("permit P at A") == "5: A {no_place}"
  expect mistake_in("source G to W\npermit P at G") == "6: G {no_place}"
  expect mistake_in("permit P at Q\npermit R at P") == "6: P {no_place}"
  expect mistake_in("permit P at P") == "5: nothing above this line is named P"
  expect mistake_in("permit Q at A1") == "5: the name Q is already taken"
  expect mistake_in("permit P at Q\nbar P") == "6: the name P is already taken"
  expect mistake_in("permit P at Q\nopen P") == "6: P isn't a switch"
  expect mistake_in("permit P at Q\nswitch S")
    == "6: a switch belongs under a source, string, link or tie"
  for line in ["permit", "permit P", "permit P on Q", "permit P at Q A1", "permit P:1 at Q"] {
    expect mistake_in(line) == "5: expected `permit NAME at PLACE` or `permit NAME at PLACE: NOTE`"
  }
}

test "only an earlier, uncancelled permit can be cancelled, and its name stays taken" {
  expect parse("bar W\npermit P at W\npermit Ré at W\ncancel Re\u{301}: All clear.").steps.last()
    == Step { action: :cancel(1), note: "All clear." }
  expect mistake_in("cancel P\npermit P at Q") == "5: nothing above this line is named P"
  expect mistake_in("cancel Q") == "5: Q isn't a permit"
  expect mistake_in("cancel") == "5: expected `cancel PERMIT` or `cancel PERMIT: NOTE`"
  expect mistake_in("permit P at Q\ncancel P\ncancel P") == "7: P is already cancelled"
  expect mistake_in("permit P at Q\ncancel P\npermit P at Q") == "7: the name P is already taken"
}

test "a restore's note may follow its colon with any spacing, or be empty" {
  (line, note) = each(
    ("restore", ""),
    ("restore:", ""),
    ("restore :  ", ""),
    ("restore:At 9:00.", "At 9:00."),
    ("\u{3000}restore\u{a0}: 33\u{a0}kV", "33\u{a0}kV"),
  )

  expect parse("bar W\nstring A from W\nswitch S\nopen S: Lock it.\n{line}").steps[1..]
    == [Step { action: :operate(0, :closed), note, undoes: 1 }]
}

test "a restore needs a step that moved a switch, and takes nothing but a note" {
  expect mistake_in("restore") == "5: there's nothing to restore"
  expect mistake_in("close Q\npermit P at Q\ncancel P\nrestore") == "8: there's nothing to restore"
  expect mistake_in("open Q\nrestore\nrestore: Again.\nbar") == "7: there's nothing to restore"
  expect mistake_in("open Q\nclose Q\nrestore") == "none"
  for line in ["restore Q", "restore Q: Now.", "restore restore", "restore # Now."] {
    expect mistake_in("open Q\n{line}") == "6: expected `restore` or `restore: NOTE`"
  }

  expect mistake_in("open Q\nrestored: Now.").starts_with("6: a line can't begin with `restored:`")
  expect mistake_in("Restore").ends_with("permit, cancel or restore")
  expect mistake_in("open Q\nrestore\nswitch S")
    == "7: a switch belongs under a source, string, link or tie"
}

test "a switch that's declared between steps is restored to its own starting position" {
  text = """
    bar W
    string A from W
      switch S
    open S
    restore
    open S
    string B from W
      switch T open
    close T
    restore
    """

  expect parse(text).steps[4..] == [
    Step { action: :operate(1, :open), note: "", undoes: 4 },
    Step { action: :operate(0, :closed), note: "", undoes: 3 },
  ]
}
