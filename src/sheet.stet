// Reads an instructor's sheet: the farm's equipment, and the steps to rehearse on it. README.md
// describes the format.
import unicode
import ./circuit { Kind, Position }
import ./restoring

// Bars, runs, equipment and permits refer to each other by their places in these lists.
pub data Sheet {
  title: Text = "Switching sheet",
  bars: List<Text> = [],
  runs: List<Run> = [],
  equipment: List<Equipment> = [],
  permits: List<Job> = [],
  steps: List<Step> = [],
}

// A cable, with the equipment along it in order from its start.
pub data Run { route: Route, equipment: List<Size> = [] }

pub type Route =
  | supply(bar: Size)              // from a source, which is its first equipment, to a bar
  | string(name: Text, bar: Size)  // from a bar to a free end
  | link(from: Size, to: Size)     // between the ends of two runs that are strings
  | tie(from: Size, to: Size)      // between two bars

// The position is the one before the first step.
pub data Equipment { name: Text, kind: Kind, position: Position }

// What a permit is asked for. The name is the permit's.
pub data Job { name: Text, place: Place }

pub type Place = bar(Size) | equipment(Size)

// The note is the instructor's. A restore's step also has the number of the step that it undoes.
pub data Step { action: Action, note: Text, undoes: Size? = none }

pub type Action =
  | operate(switch: Size, position: Position)
  | issue(permit: Size)
  | cancel(permit: Size)

// The switch that the step asks to move, if there is one.
pub fn Step.switch(self) -> Size? {
  if @action is :operate(switch, _) { switch } else { none }
}

pub data Mistake { line: Int?, message: Text }

type Named = bar(Size) | string(Size) | equipment(Size) | permit(Size)

type Reader {
  sheet: Sheet = Sheet {},
  names: Map<Text, Named> = Map(),  // by `as_seen`
  cancelled: Set<Size> = Set(),     // permits
  restored: Size = 0,               // how many steps there were when the last `restore` ended
  line: Int = 0,
  has_title: Bool = false,
  is_in_run: Bool = false,  // whether a line of equipment may come next
}
  claim @restored <= @sheet.steps.size
  // Each exercise begins from the starting positions.
  claim restoring.end_alike(@sheet.equipment, @sheet.steps[..@restored], [])

pub fn parse(text: Str) -> Sheet fails Mistake {
  var reader = Reader {}
  for index, line in text.trim_prefix("\u{feff}").lines() {
    reader.line = index + 1
    if line.is_blank() { continue }

    // An editor may show a lone carriage return as a new line, so one in a comment or a note would
    // hide the step after it.
    if line.trim().chars.any(c => c != '\t' and c.is_unsafe_to_print()) {
      fail reader.mistake("this line has a control character in it")
    }

    if not unicode.trim(line).starts_with("#") { reader.read_line(line) }
  }

  if reader.sheet.bars.is_empty() { fail Mistake { line: none, message: "the sheet has no bar" } }
  reader.sheet
}

fn Reader.mistake(self, message: Str) -> Mistake { Mistake { line: @line, message } }

fn Reader.read_line(edit self, line: Str) fails Mistake {
  words = unicode.words(line)
  if Kind.from_name(words[0]) is some(kind) and kind != :source {
    @read_equipment(kind, words[1..])
    return
  }

  @is_in_run = false
  match words {
    ["title", _, ..] => {
      if @has_title { fail @mistake("the sheet already has a title") }
      @has_title = true
      @sheet.title = words[1..].join(" ")
    }
    ["bar", name] => {
      @declare(name, :bar(@sheet.bars.size))
      @sheet.bars.push(name)
    }
    ["source", name, "to", bar] => {
      @start_run(:supply(@find_bar(bar)))
      @add_equipment(Equipment { name, kind: :source, position: :closed })
    }
    ["string", name, "from", bar] => {
      @declare(name, :string(@sheet.runs.size))
      @start_run(:string(name, @find_bar(bar)))
    }
    ["link", from, "to", to] => {
      (first, second) = (@find_string(from), @find_string(to))
      if first == second { fail @mistake("a link joins two different strings") }
      @start_run(:link(first, second))
    }
    ["tie", from, "to", to] => {
      (first, second) = (@find_bar(from), @find_bar(to))
      if first == second { fail @mistake("a tie joins two different bars") }
      @start_run(:tie(first, second))
    }
    ["open" | "close" | "permit" | "cancel", ..] => @read_step(line)
    [word, ..] if word.cut(':').0 == "restore" => @read_restore(line)
    else => fail @mistake(usage(words[0]))
  }
}

fn usage(keyword: Str) -> Text {
  match keyword {
    "title" => "expected `title TEXT`"
    "bar" => "expected `bar NAME`"
    "source" => "expected `source NAME to BAR`"
    "string" => "expected `string NAME from BAR`"
    "link" => "expected `link STRING to STRING`"
    "tie" => "expected `tie BAR to BAR`"
    "open" | "close" => "expected `{keyword} SWITCH` or `{keyword} SWITCH: NOTE`"
    "permit" => "expected `permit NAME at PLACE` or `permit NAME at PLACE: NOTE`"
    "cancel" => "expected `cancel PERMIT` or `cancel PERMIT: NOTE`"
    "restore" => "expected `restore` or `restore: NOTE`"
    else => "a line can't begin with `{keyword}`. Use title, bar, source, string, link, tie, "
      + "transformer, turbine, breaker, switch, ground, open, close, permit, cancel or restore"
  }
}

fn Reader.start_run(edit self, take route: Route) {
  @sheet.runs.push(Run { route })
  @is_in_run = true
}

fn Reader.read_equipment(edit self, kind: Kind, words: [Str]) fails Mistake {
  if not @is_in_run {
    fail @mistake("a {kind.name} belongs under a source, string, link or tie")
  }

  position: Position = match words {
    [word] if kind.is_switch and Position.from_name(as_seen(word).lower_ascii()) is not none =>
      fail @mistake("expected a name before `{word}`")
    [_] => if kind == :ground { :open } else { :closed }
    [_, "open"] if kind.is_switch => :open
    [_, "closed"] if kind.is_switch => :closed
    _ if kind.is_switch => fail @mistake("expected `{kind.name} NAME [open|closed]`")
    else => fail @mistake("expected `{kind.name} NAME`")
  }

  @add_equipment(Equipment { name: words[0], kind, position })
}

fn Reader.add_equipment(edit self, take equipment: Equipment) fails Mistake {
  at = @sheet.equipment.size
  @declare(equipment.name, :equipment(at))
  @sheet.runs[@sheet.runs.size - 1].equipment.push(at)
  @sheet.equipment.push(equipment)
}

fn words_and_note(line: Str) -> (List<Str>, Text) {
  (order, note) = line.cut(':')
  (unicode.words(order), (note else "").words().list().join(" "))
}

fn Reader.read_step(edit self, line: Str) fails Mistake {
  (words, note) = words_and_note(line)
  action: Action = match words {
    ["open", name] => :operate(@find_switch(name), :open)
    ["close", name] => :operate(@find_switch(name), :closed)
    ["permit", name, "at", place] => :issue(@add_permit(name, @find_place(place)))
    ["cancel", name] => :cancel(@cancel_permit(name))
    else => fail @mistake(usage(words[0]))
  }

  @sheet.steps.push(Step { action, note })
}

fn Reader.read_restore(edit self, line: Str) fails Mistake {
  claim if succeeds { @restored == @sheet.steps.size }

  (words, note) = words_and_note(line)
  if words.size > 1 { fail @mistake(usage("restore")) }
  written = @sheet.steps.size
  restoring.add_way_back(edit @sheet.steps, @restored, @sheet.equipment, note)
  if @sheet.steps.size == written { fail @mistake("there's nothing to restore") }
  @restored = @sheet.steps.size
}

fn Reader.add_permit(edit self, name: Str, place: Place) -> Size fails Mistake {
  permit = @sheet.permits.size
  @declare(name, :permit(permit))
  @sheet.permits.push(Job { name, place })
  permit
}

fn Reader.cancel_permit(edit self, name: Str) -> Size fails Mistake {
  :permit(permit) = @find(name) else fail @mistake("{name} isn't a permit")
  if @cancelled.has(permit) { fail @mistake("{name} is already cancelled") }
  @cancelled.add(permit)
  permit
}

// A word without what a reader can't see: invisible characters, and how its accents were typed.
fn as_seen(word: Str) -> Text {
  var visible = ""
  for c in word.chars {
    if not unicode.is_default_ignorable(c) { visible.push_char(c) }
  }

  unicode.nfc(visible)
}

fn Reader.declare(edit self, name: Str, named: Named) fails Mistake {
  if name.has(':') { fail @mistake("a name can't have a colon in it") }
  seen = as_seen(name)
  if seen.is_empty() { fail @mistake("a name can't be invisible") }
  if @names.has(seen) { fail @mistake("the name {name} is already taken") }
  @names[seen] = named
}

fn Reader.find(self, name: Str) -> Named fails Mistake {
  @names.get(as_seen(name)) else fail @mistake("nothing above this line is named {name}")
}

fn Reader.find_bar(self, name: Str) -> Size fails Mistake {
  :bar(bar) = @find(name) else fail @mistake("{name} isn't a bar")
  bar
}

fn Reader.find_string(self, name: Str) -> Size fails Mistake {
  :string(run) = @find(name) else fail @mistake("{name} isn't a string")
  run
}

fn Reader.find_switch(self, name: Str) -> Size fails Mistake {
  if @find(name) is :equipment(at) and @sheet.equipment[at].kind.is_switch { return at }
  fail @mistake("{name} isn't a switch")
}

fn Reader.find_place(self, name: Str) -> Place fails Mistake {
  match @find(name) {
    :bar(bar) => :bar(bar)
    :equipment(at) if @sheet.equipment[at].kind != :source => :equipment(at)
    else => fail @mistake("{name} isn't a bar, turbine, transformer, breaker or switch")
  }
}
