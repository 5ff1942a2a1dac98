// Rows that many tests share. A place is the cells before the well: "P1", or "P1,M1" with a marker.

pub const header = "plate,well,role,sample,fam,hex,mother,father\n"
pub const marked_header = "plate,marker,well,role,sample,fam,hex,mother,father\n"

// A sound plate in A1 to A4, with no samples. Its dark level is 300/200, its faint limit is 1000,
// and its controls' shares are 5%, 50% and 95%.
pub fn usual_plate(place: Str) -> Text { "{place},A1,blank,,300,200,,\n{usual_controls(place)}" }

pub fn usual_controls(place: Str) -> Text {
  """
    {place},A2,AA,,4100,400,,
    {place},A3,AB,,2300,2200,,
    {place},A4,BB,,500,4000,,
    """
}

// A sound plate in E1 to E4. HEX is weak on it, so its AB control is below the old cutoff for AA.
pub fn weak_hex_plate(place: Str) -> Text {
  "{place},E1,blank,,500,400,,\n{weak_hex_controls(place)}"
}

pub fn weak_hex_controls(place: Str) -> Text {
  """
    {place},E2,AA,,4420,480,,
    {place},E3,AB,,2900,1000,,
    {place},E4,BB,,700,2200,,
    """
}
