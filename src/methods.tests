import ./fixtures { header }
import ./input

// Calls the first plate in these rows, with the real Python module.
pub fn called(rows: Str) -> CalledPlate {
  call_plate(input.read_wells(header + rows, input.ParentLines {}).plates[0])
}

// Returns each sample's old call and its new one.
pub fn calls_on(plate: CalledPlate) -> List<(Genotype?, Call)> {
  plate.outcomes.map(outcome => (outcome.old_call, outcome.new_call))
}

// HEX is weak on this plate, so its AB control falls below the old cutoff for AA.
pub const weak_hex_wells = """
  P,A1,AA,,4200,300,,
  P,A2,AB,,2600,900,,
  P,A3,BB,,300,1700,,
  P,B1,sample,pure,4000,320,,
  P,B2,sample,hybrid,2500,880,,
  P,B3,sample,dim,250,1050,,
  P,B4,sample,empty,210,290,,
  P,B5,sample,doubtful,1200,1300,,
  """

test "the new method follows a plate's controls where the old one can't" {
  plate = called("P,H12,blank,,200,300,,\n{weak_hex_wells}")
  expect calls_on(plate) == [
    (:aa, :called(:aa)),
    (:aa, :called(:ab)),
    (none, :called(:bb)),
    (none, :too_faint),
    (:ab, :between_regions),
  ]
  expect plate.outcomes.map(outcome => outcome.is_changed()) == [false, true, true, false, true]
  expect plate.outcomes[1].signal == Signal { fam: 2300, hex: 580 }
}

test "a plate with nothing but samples keeps its old calls" {
  plate = called("P,A1,sample,,2000,0,,")
  expect plate.decision == :refused(:fault(:no_blanks))
  expect calls_on(plate) == [(:aa, :plate_refused)]
}
