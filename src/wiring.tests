fn names(text: Str) -> List<Text> { wire(sheet.parse(text)).section_names }

test "switches and transformers divide a cable, and turbines and ground switches don't" {
  expect names("""
    bar W
    source G to W
      breaker Q1
      transformer T
    string A from W
      breaker QA
      ground GA
      turbine A1
      turbine A2
      switch S
    """)
    == ["bar W", "cable G/Q1", "cable Q1/T", "A1, A2", "cable past S"]
}

test "a link or a tie with no switch in it makes one section of its two ends" {
  expect names("""
    bar W
    bar E
    tie E to W
    string A from W
      switch SA
    string B from E
      switch SB
    link A to B
    """)
    == ["bar W, bar E", "cable SA/SB"]
}

test "a link's equipment is in order from the string that's named first" {
  wiring = wire(sheet.parse("""
    bar W
    string A from W
      breaker QA
      turbine A1
    string B from W
      breaker QB
      turbine B1
    link B to A
      ground G
      switch L
    """))

  [.., ground, link] = wiring.circuit.devices else panic("the link has two devices")
  expect [ground.from, link.from, link.to].map(section => wiring.section_names[section])
    == ["B1", "B1", "A1"]
}

test "a work area is the section that holds a place, or both of its sides, each once and in order" {
  wiring = wire(sheet.parse("""
    bar W
    bar E
    source Grid to E
      transformer T
    string A from W
      breaker Q
      ground G
      turbine A1
    string B from W
    string C from W
    link B to C
      switch Ring
    {["E", "G", "A1", "Q", "T", "Ring"].map(place => "permit P{place} at {place}").join("\n")}
    """))

  expect wiring.work_areas.map(
    area => area.sections.map(section => wiring.section_names[section]).join(" + ")
  ) == ["bar E", "A1", "A1", "bar W + A1", "bar E + cable Grid/T", "bar W"]
}
