// Lengths and points as people write them.
import ./plane { Coordinate, Point }

type Length = Decimal(6)

// Returns none for a number that's too large, or that would have to be rounded.
pub fn parse(word: Str) -> Coordinate? { Coordinate.of((try Length.read(word)).units) }

pub fn text(length: Int) -> Text { Length.units(length).text().without_trailing_zeros() }

pub fn point_text(point: Point) -> Text { "{text(point.x)},{text(point.y)}" }

expect parse("-2.54") == -2_540_000 and text(-2_540_000) == "-2.54"
expect parse("0.0000001") is none and parse("1000000000000") is none

test "a length reads back as it's written" (length: Coordinate) {
  expect parse(text(length)) == length
}
