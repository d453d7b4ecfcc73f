// The folder that the panels are saved in.
import io

// Numbers are padded to one width, so that the names sort in the order of the steps.
pub fn panel_name(number: Size, step_count: Size) -> Text {
  "step-{number.zero_pad(max(2, "{step_count}".size))}.svg"
}

fn is_panel_name(name: Str) -> Bool {
  number = name.strip_prefix("step-")?.strip_suffix(".svg") else return false
  number.size >= 2 and number.bytes.all(byte => byte.is_digit())
}

pub type SheetIsAPanel {}

// Makes the folder, and removes an earlier run's panels from it. One that was left there could
// pass for a step after a stop. It fails if the sheet itself would be one of them.
pub fn prepare(folder: Path, sheet: Path) {
  io.make_folders(folder)
  panels = io.list_names(folder).filter(is_panel_name)
  for name in panels {
    if io.is_same_file("{folder}/{name}", sheet) { fail SheetIsAPanel {} }
  }

  for name in panels { io.remove("{folder}/{name}", durable: false) }
}

pub fn save(folder: Path, name: Str, svg: Str) fails io.Error {
  io.save("{folder}/{name}", svg, durable: false)
}

expect panel_name(0, 7) == "step-00.svg" and panel_name(7, 100) == "step-007.svg"
expect is_panel_name("step-007.svg")
expect not ["step-1.svg", "step-.svg", "step-01a.svg", "step-01.svg.bak"].any(is_panel_name)
