// Every quantity is a whole number of thousandths: lengths in mm, speeds in mm/s and flows in
// liters a second. Callers see them as m, m/s and m³/s, with three decimal places.

// The distance between the banks.
pub type Width = Int where 10_000 <= it <= 1_000_000

// A distance from the left bank.
pub type Position = Int where 0 <= it <= 1_000_000

// The height of the water above the lowest point of the bed.
pub type Level = Int where 4_000 <= it <= 10_000

pub type Depth = Int where 0 <= it <= 20_000

// The length of line that the winch has let out.
pub type Line = Int where 0 <= it <= 20_000

// The line's angle from the vertical, in thousandths of a degree.
pub type Angle = Int where 0 <= it <= 90_000

pub type Speed = Int where 0 <= it <= 10_000

// The most is the greatest width, depth and speed multiplied together.
pub type Flow = Int where 0 <= it <= 200_000_000

// The flow of a whole crossing, which has up to 1,000 strips.
pub type TotalFlow = Int where 0 <= it <= max_total_flow
pub const max_total_flow = 200_000_000_000

// A span of simulated time, up to a week.
pub type Seconds = Int where 0 <= it <= 604_800

type Thousandths = Decimal(3)

pub fn decimal(thousandths: Int) -> Text { Thousandths.units(thousandths).text() }

pub fn parse_decimal(text: Str) -> Int? { (try Thousandths.read(text)).units }

// Divides, and rounds to the nearest whole number, with halves going up.
pub fn rounded(dividend: Int, divisor: Int) -> Int {
  require dividend >= 0 and divisor > 0
  claim is_rounded(result, dividend, divisor)

  dividend.mul_div(1, divisor, :half_up) else never
}

pub spec fn is_rounded(quotient: Int, dividend: Int, divisor: Int) -> Bool {
  (2 * quotient - 1) * divisor <= 2 * dividend < (2 * quotient + 1) * divisor
}

expect rounded(4, 3) == 1 and rounded(5, 3) == 2 and rounded(5, 2) == 3
expect parse_decimal("12.5") == 12_500
expect parse_decimal("12.0005") is none
expect parse_decimal("99999999999999999999") is none
expect decimal(60_000) == "60.000"
expect decimal(7) == "0.007"
