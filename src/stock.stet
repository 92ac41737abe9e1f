// The countries and wrappers that the numbered puzzles and the surprises are made of.
import ./atlas { Country, Legend }
import ./wrapping { Wrapper }

// Each country has a different initial, and no start of a name is a command.
pub const legend = Legend {
  countries: [
    "Ambry", "Bobbin", "Cruet", "Doily", "Etui", "Fussmark", "Grommet", "Kerfuffle", "Tizzy",
    "Wimple",
  ],
  wrappers: ["oilcloth", "burlap", "paper", "felt"],
  example: bobbin,
}

pub const ambry: Country = 0
pub const bobbin: Country = 1
pub const cruet: Country = 2
pub const doily: Country = 3
pub const etui: Country = 4
pub const fussmark: Country = 5
pub const grommet: Country = 6
pub const kerfuffle: Country = 7
pub const tizzy: Country = 8
pub const wimple: Country = 9

pub const oilcloth: Wrapper = 0
pub const burlap: Wrapper = 1
pub const paper: Wrapper = 2
pub const felt: Wrapper = 3
