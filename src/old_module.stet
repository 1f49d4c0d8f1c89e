// The door to the old Python module, legacy/rotation.py. old_module.py answers the port.
import glue

// Nothing is known about these numbers until they have been checked.
pub data Deal {
  quantities: List<Int>,  // the lots that each fund is to receive
  lots: List<List<Int>>,  // for each fund, the lots that it was dealt from each fill
}

pub port OldModule {
  // Takes the lots that each fund ordered, and the lots in each fill.
  deal(ordered: [Int], fills: [Int]) readonly -> Deal fails glue.LibraryError
}
