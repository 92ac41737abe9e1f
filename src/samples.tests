// Puzzle files that the tests of several modules use.

pub const pie = """
  title: A Pie for the Miller
  story: The ford is deep.
  from: Market
  to: Mill
  layers: tin straw
  Ford -> Ford adds straw
  Ford -> Mill takes off straw
  Market -> Marsh swaps tin for wax
  Marsh -> Ford takes off wax
  Mill -> Market waves it through
  """

pub const odd_and_even = """
  title: Odd and Even
  from: Up
  to: Down
  layers: tin
  Up -> Over adds tin
  Over -> Up adds tin
  Up -> Down waves it through
  Down -> Under takes off tin
  Under -> Down takes off tin
  """

pub const errand = """
  title: An Errand
  from: Port
  to: Portly
  layers: tin
  Port -> Zinc swaps tin for wax
  Port -> deWitt swaps tin for wax
  Zinc -> Portly takes off wax
  deWitt -> Portly takes off wax
  """
