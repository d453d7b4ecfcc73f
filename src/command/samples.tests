// The farms that the command's tests have in common, as the text of a sheet. A `_start` is what's
// printed for its farm before the first step.

// The small farms all begin with this, and may carry string A on.
pub const one_string = """
  bar West
  source Grid to West
  string A from West
    breaker QA
    ground GA
    turbine A1

  """

// A second string, and a link whose equipment may follow.
pub const backup_string = """
  string B from West
    breaker QB
    turbine B1
  link A to B

  """

// A string that starts cut off, and grounded as far as SC.
pub const spare_string = """
  string C from West
    breaker QC open
    ground GC closed
    switch SC open
    turbine C1

  """

// There's a ground switch on each side of SA.
pub const split_string = one_string + "switch SA\nground GB\nturbine A2\n"

pub const ring_farm = "title Ring\n{one_string}switch SA\n{backup_string}switch L open\n"

pub const ring_start = """
  Ring

  Starting state
    Sections: 4 live, 0 isolated, 0 grounded.
    Open points: L.
    Closed ground switches: none.

  """

// Both ground string A of the ring. The unsafe steps forget that its link feeds it, and stop at the
// third.
pub const safe_steps = "open QA\nopen SA\nclose GA"
pub const unsafe_steps = "close L\nopen QA\nclose GA\nopen L"

pub const repair_farm = """
  title Cable repair
  bar West
  source Grid to West
  string A from West
    breaker QA
    turbine A1
    switch SA1
    ground GA1
    ground GA2
    switch SA2
    turbine A2
  {backup_string}switch LAB open

  """

pub const repair_start = """
  Cable repair

  Starting state
    Sections: 5 live, 0 isolated, 0 grounded.
    Open points: LAB.
    Closed ground switches: none.

  """

// The repair farm, with a breaker at its source.
pub const restore_farm = repair_farm.replace("Grid to West\n", "Grid to West\n  breaker Q1\n")
pub const restore_start = repair_start.replace("5 live", "6 live")

// Each bar has a source of its own, and the tie between them is open.
pub const two_bar_farm = """
  title Bar transfer
  bar West
  bar East
  source North to West
    breaker QN
  source South to East
    breaker QS
  tie West to East
    breaker QT open
  string A from West
    breaker QA
    ground GA
    turbine A1
  string B from East
    breaker QB
    turbine B1

  """
