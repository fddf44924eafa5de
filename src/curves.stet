// Earning curves, which say how much of a year's premium each calendar month earns.
import time
import ./sheet

pub type BasisPoints = Int where 0 <= it <= 10_000

pub const month_names: [Str; 12] = [
  "jan", "feb", "mar", "apr", "may", "jun", "jul", "aug", "sep", "oct", "nov", "dec",
]

pub type Curve {
  pub readonly name: Text,
  pub readonly weights: [BasisPoints; 12],  // January's comes first.
}
  claim @weights.sum() == 10_000

pub fn Curve.of(take name: Text, weights: [BasisPoints; 12]) -> Curve? {
  claim (result is not none) == (weights.sum() == 10_000)
  claim if result is some(curve) { curve.name == old name and curve.weights == weights }

  if weights.sum(weight => Int(weight)) != 10_000 { return none }
  Curve { name, weights }
}

// Twelve doesn't divide 10,000. The four spare points are three months apart, so that every
// quarter weighs the same, wherever it starts.
pub fn uniform() -> Curve {
  claim every weight in result.weights { 833 <= weight <= 834 }

  Curve { name: "uniform", weights: [834, 833, 833, 834, 833, 833, 834, 833, 833, 834, 833, 833] }
}

pub fn Curve.weight(self, month: time.Month) -> BasisPoints { @weights[month - 1] }

// Reads the curves file, and returns its curves by name, along with the uniform one.
pub fn read(text: Str) -> Map<Text, Curve> {
  var by_name = Map<Text, Curve>()
  by_name["uniform"] = uniform()
  sheet.each_row(text, ["curve"] + month_names, row => {
    curve = read_curve(row)
    if curve.name == "uniform" { fail row.mistake("the curve \"uniform\" is built in") }
    if by_name.has(curve.name) {
      fail row.mistake("the curve \"{curve.name}\" is listed twice")
    }

    by_name[curve.name] = curve
  })

  by_name
}

// Returns the curve that a row of another file names.
pub fn look_up(name: Str, by_name: Map<Text, Curve>, row: sheet.Row) -> Curve {
  by_name.get(name) else fail row.mistake("there's no curve called \"{name}\"")
}

fn read_curve(row: sheet.Row) -> Curve {
  name = row.filled_cell("curve")
  var weights: [BasisPoints; 12] = [0; 12]
  for at, month in month_names {
    weights[at] = parse_weight(row.cell(month))
      else fail row.mistake("the weight for {month} isn't a whole number from 0 to 10000")
  }

  total = weights.sum(weight => Int(weight))
  Curve.of(name, weights)
    else fail row.mistake("the weights of \"{name}\" sum to {total}, not 10000")
}

fn parse_weight(cell: Str) -> BasisPoints? { BasisPoints.of(try cell.to_int()) }
