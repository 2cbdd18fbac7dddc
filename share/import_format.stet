// What the server and the page both know of a file to import.

pub const max_bytes = 5_000_000
pub const max_rows = 20_000
pub const too_large = "That file is larger than 5 MB. Split it, and import each part."

// The code of a refusal that calls for another preview.
pub const out_of_date = "preview_out_of_date"

pub table Column | heading: Str {
  number         | "Number"
  title          | "Title"
  kind           | "Kind"
  dated          | "Date"
  description    | "Description"
  maker          | "Maker"
  about          | "Maker description"
  earliest       | "Earliest death"
  latest         | "Latest death"
  source         | "Source"
}

// Without the byte-order mark, Excel would show its accents wrongly.
pub const sample = """
  \u{feff}Number,Title,Kind,Date,Description,Maker,Maker description,Earliest death,Latest death,Source
  SAMPLE-1,Mill at dusk,Painting,c. 1905,"A mill, seen from the dike.",Daniël Vos,painter,1940,1950,RKD
  SAMPLE-2,Skaters,Print,1921,,Daniël Vos,painter,,,
  SAMPLE-2,,,,,Els Bakker,engraver,1961,1961,Death certificate
  """
