// Reads one line of a board's file.
import unicode
import ./board { Kind, Side }
import ./figure { Figure, Width }
import ./lengths
import ./plane { Coordinate, Point }

pub type Statement =
  | copper(Kind, List<Figure>)  // A line with bends has a figure for each straight part.
  | wire(from: Text, to: Text)
  | net(name: Text, pads: List<Text>)

pub data BadLine { message: Text }

table Keyword | operands: Str {
  pad         | "NAME SIDE X,Y DIAMETER"
  rect        | "[NAME] SIDE X,Y X,Y"
  line        | "SIDE X,Y X,Y... WIDTH"
  hole        | "X,Y DIAMETER"
  wire        | "PAD PAD"
  net         | "NAME PAD..."
}

const other_line_endings: List<Text> = ["\r", "\u{b}", "\u{c}", "\u{85}", "\u{2028}", "\u{2029}"]

// Returns none if the line is blank or only has a comment.
pub fn parse_line(line: [u8]) -> Statement? {
  // Lines that end in any other way arrive as one, so a comment would hide all the rest.
  if other_line_endings.any(ending => line.trim().contains(ending)) {
    fail BadLine { message: "lines must end in LF or CR LF" }
  }

  words = words_before_comment(line)
  first = try words.first()
  keyword = Keyword.from_name(first) else fail BadLine {
    message: "expected pad, rect, line, hole, wire or net, but found '{first}'",
  }

  parse_statement(keyword, words[1..])
}

// Only a # at the start of a word begins a comment, since signals have names such as RESET#.
fn words_before_comment(line: [u8]) -> List<Text> {
  var words = List<Text>()
  for bytes in line.words() {
    if bytes.starts_with("#") { break }
    words.push(parse_word(bytes))
  }

  words
}

// A word has to be just what it looks like. Any name makes a net, so one that only looked right
// would leave pads unchecked.
fn parse_word(bytes: [u8]) -> Text {
  word = bytes.utf8() else fail BadLine { message: "the line isn't UTF-8" }
  for c in word.chars {
    if c.is_unsafe_to_print() { fail BadLine { message: "the line has a control character" } }
    if c.is_space() or unicode.is_default_ignorable(c) {
      fail BadLine { message: "the line has a hidden character, U+{Int(c).hex(4).upper_ascii()}" }
    }
  }

  unicode.nfc(word)
}

fn parse_statement(keyword: Keyword, operands: [Text]) -> Statement {
  match (keyword, operands) {
    (:pad, [name, side, center, diameter]) => {
      :copper(:pad(name, parse_side(side)), [parse_disc(center, diameter)])
    }
    (:rect, [name, side, corner, opposite]) => {
      :copper(:pad(name, parse_side(side)), [parse_rectangle(corner, opposite)])
    }
    (:rect, [side, corner, opposite]) => {
      :copper(:rectangle(parse_side(side)), [parse_rectangle(corner, opposite)])
    }
    (:line, [side, _, _, _, ..]) => {
      last = operands.size - 1
      :copper(:line(parse_side(side)), parse_strokes(operands[1..last], operands[last]))
    }
    (:hole, [center, diameter]) => :copper(:hole, [parse_disc(center, diameter)])
    (:wire, [from, to]) => :wire(from, to)
    (:net, [name, _, ..]) => :net(name, copy operands[1..])
    else => fail BadLine { message: "expected '{keyword.name} {keyword.operands}'" }
  }
}

fn parse_disc(center: Str, diameter: Str) -> Figure {
  Figure.disc(parse_point(center), parse_width(diameter))
}

fn parse_rectangle(corner: Str, opposite: Str) -> Figure {
  a = parse_point(corner)
  b = parse_point(opposite)
  if a.x == b.x or a.y == b.y { fail BadLine { message: "the rectangle has no area" } }
  Figure.rectangle(a, b)
}

fn parse_strokes(point_words: [Text], width_word: Str) -> List<Figure> {
  points = point_words.map(word => parse_point(word))
  width = parse_width(width_word)
  List.filled_by(points.size - 1, i => Figure.stroke(points[i], points[i + 1], width))
}

fn parse_side(word: Str) -> Side {
  Side.from_name(word) else fail BadLine { message: "expected top or bottom, but found '{word}'" }
}

fn parse_point(word: Str) -> Point {
  (x, some(y)) = word.cut(',')
    else fail BadLine { message: "expected a point such as 2.54,10, but found '{word}'" }

  Point { x: parse_number(x), y: parse_number(y) }
}

fn parse_width(word: Str) -> Width {
  width = parse_number(word)
  if width <= 0 {
    fail BadLine { message: "expected a size above 0, but found '{word}'" }
  }

  width
}

fn parse_number(word: Str) -> Coordinate {
  lengths.parse(word) else fail BadLine {
    message: "expected a number with up to 12 digits and 6 decimal places, but found '{word}'",
  }
}
