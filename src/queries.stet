// Reads an upload's query, which declares its scene's layout.
import error
import format
import url
import server/http { Request }
import ./scenes { CupRadius, FloorMillimeters, Layout, Margin, Side }

// It's text, since an Int would also take spellings such as `01`.
pub type Switch = Text where it == "0" or it == "1", "must be 0 or 1"

pub data Declared {
  width: Side,
  height: Side,
  margin: Margin,
  cup_radius: CupRadius = 4,
  floor_mm: FloorMillimeters?,
  fill_holes: Switch = "0",
}

pub Declared is http.Query { null_is_none = false }  // So an empty `floor_mm=` gets 400.

const known_names = format.names_of<Declared, http.InQuery>()

// The library ignores other names, so a misspelled `cup_radius` would get the default. They're
// looked for first, since a misspelled `width` would only be reported as a missing one.
pub fn declared_layout(request: Request, declared: http.Later<Declared>) -> Layout {
  (_, query) = request.target().cut('?')
  for param in url.parse_query(query else "") {
    if not known_names.has(param.name) {
      fail error.with_field(error.bad_request("an upload has no such parameter"), param.name)
    }
  }

  Declared { width, height, margin, cup_radius, floor_mm, fill_holes } = declared.read()
  Layout { width, height, margin, cup_radius, floor_mm, fill_holes: fill_holes == "1" }
}
