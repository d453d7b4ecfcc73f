// Divides a sheet's cables into sections, which makes the circuit that the sheet describes.
import graph
import ./circuit { Circuit, Device }
import ./permits { WorkArea }
import ./sheet { Place, Sheet }

// The circuit has a device for each of the sheet's equipment, in the same order.
pub data Wiring {
  circuit: Circuit,
  bar_sections: List<Size>,
  run_ends: List<Ends>,
  section_names: List<Text>,
  work_areas: List<WorkArea>,  // one for each permit, in order
}

// The sections at the start and the end of a run.
pub data Ends { first: Size, last: Size }

pub fn wire(sheet: Sheet) -> Wiring {
  // Each bar begins as a section, and so does the cable after each switch or transformer. Where a
  // run ends on a bar or a string, two of those turn out to be one.
  var count = sheet.bars.size, merged = graph.UnionFind.new()
  var devices = sheet.equipment.map(item => {
    Device { kind: item.kind, from: 0, to: 0, position: item.position }
  })

  var run_ends = List<Ends>()
  for run in sheet.runs {
    first = match run.route {
      :supply(_) => {
        count += 1
        count - 1
      }
      :string(_, bar) | :tie(bar, _) => bar
      :link(string, _) => run_ends[string].last
    }

    var last = first
    for at in run.equipment {
      devices[at].from = last
      if devices[at].kind.divides_cable {
        last = count
        count += 1
      }

      devices[at].to = last
    }

    match run.route {
      :supply(bar) | :tie(_, bar) => _ = merged.union(last, bar)
      :link(_, string) => _ = merged.union(last, run_ends[string].last)
      :string(_, _) => {}
    }

    run_ends.push(Ends { first, last })
  }

  var numbers = Map<Size, Size>()
  sections = merged.labels(count).map(root => numbers.get_or_insert(root, numbers.size))
  circuit = Circuit {
    section_count: numbers.size,
    devices: devices.map(device => Device {
      ..device,
      from: sections[device.from],
      to: sections[device.to],
    }),
  }

  bar_sections = copy sections[..sheet.bars.size]
  Wiring {
    section_names: name_sections(sheet, circuit, bar_sections),
    work_areas: sheet.permits.map(job => work_area(job.place, circuit, bar_sections)),
    run_ends: run_ends.map(ends => Ends { first: sections[ends.first], last: sections[ends.last] }),
    circuit,
    bar_sections,
  }
}

// Equipment that divides a cable has two sides, which a ring can make one section.
fn work_area(place: Place, circuit: Circuit, bar_sections: [Size]) -> WorkArea {
  match place {
    :bar(bar) => WorkArea { sections: [bar_sections[bar]], equipment: none }
    :equipment(at) => {
      Device { from, to, .. } = circuit.devices[at]
      sections: List<Size> = if from == to { [from] } else { [min(from, to), max(from, to)] }
      WorkArea { sections, equipment: at }
    }
  }
}

// A section is named for its bars and turbines. With neither, it's named for what lies at its ends.
fn name_sections(sheet: Sheet, circuit: Circuit, bar_sections: [Size]) -> List<Text> {
  var contents = List.filled(circuit.section_count, List<Text>())
  var ends = List.filled(circuit.section_count, List<Text>())
  for bar, section in bar_sections { contents[section].push("bar {sheet.bars[bar]}") }
  for at, device in circuit.devices {
    name = sheet.equipment[at].name
    match device.kind {
      :turbine => contents[device.from].push(name)
      :source => ends[device.from].push(name)
      :transformer | :breaker | :switch => {
        ends[device.from].push(name)
        if device.to != device.from { ends[device.to].push(name) }
      }
      :ground => {}
    }
  }

  List.filled_by(circuit.section_count, section => {
    if not contents[section].is_empty() { return contents[section].join(", ") }
    if ends[section] is [only] { "cable past {only}" } else { "cable {ends[section].join("/")}" }
  })
}
