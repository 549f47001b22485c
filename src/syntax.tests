import unicode
import ./sketches { at }

const unit = 1_000_000

fn complaint(line: [u8]) -> Text {
  _ = parse_line(line) catch bad { return bad.message }
  "no complaint"
}

test "each kind of copper is read" {
  disc = Figure.disc(at(unit, -2_540_000), 1_600_000)
  square = Figure.rectangle(at(0, 0), at(unit, unit))
  expect parse_line("pad U1.1 top 1,-2.54 1.6") == :copper(:pad("U1.1", :top), [disc])
  expect parse_line("hole 1,-2.54 1.6") == :copper(:hole, [disc])
  expect parse_line("rect bottom 1,0 0,1") == :copper(:rectangle(:bottom), [square])
  expect parse_line("rect J1 top 0,0 1,1") == :copper(:pad("J1", :top), [square])
}

test "a line with a bend has two parts" {
  parts: List<Figure> = [
    Figure.stroke(at(0, 0), at(unit, 0), 1),
    Figure.stroke(at(unit, 0), at(unit, unit), 1),
  ]

  expect parse_line("line top 0,0 1,0 1,1 0.000001") == :copper(:line(:top), parts)
}

test "a # begins a comment only at the start of a word" {
  expect parse_line("\tnet RESET#  A B  # from the manual") == :net("RESET#", ["A", "B"])
  expect parse_line("wire A B #blue") == :wire("A", "B")
  expect parse_line(each("", "  ", "# pad A")) is none
}

test "a bad line is explained" {
  expect complaint("via 0,0 1") == "expected pad, rect, line, hole, wire or net, but found 'via'"
  expect complaint("pad A top 0,0") == "expected 'pad NAME SIDE X,Y DIAMETER'"
  expect complaint("line top 0,0 1") == "expected 'line SIDE X,Y X,Y... WIDTH'"
  expect complaint("wire A B C") == "expected 'wire PAD PAD'"
  expect complaint("net GND") == "expected 'net NAME PAD...'"
  expect complaint("pad A both 0,0 1") == "expected top or bottom, but found 'both'"
  expect complaint("hole 5 1") == "expected a point such as 2.54,10, but found '5'"
  expect complaint("hole 0,0 0") == "expected a size above 0, but found '0'"
  expect complaint("hole 0,0 -1") == "expected a size above 0, but found '-1'"
  expect complaint("rect top 0,0 0,5") == "the rectangle has no area"
  expect complaint("wire A \u{1b}[2J") == "the line has a control character"
  expect complaint("# nets\rnet N A B\r") == "lines must end in LF or CR LF"
  expect complaint([0xff]) == "the line isn't UTF-8"
}

test "a number is never rounded or cut short" {
  number = each("0.0000001", "1000000000000", "-1000000000000", "1,5", "nan", "")
  expect complaint("hole 0,{number} 1")
    == "expected a number with up to 12 digits and 6 decimal places, but found '{number}'"
}

fn chars_with(property: Str) -> List<Char> {
  ranges = unicode.property_ranges(property) else panic("Unicode has this property")
  var chars = List<Char>()
  for range in ranges.chunks(2) {
    for code in range[0]..=range[1] {
      if Char.of(u32(code)) is some(c) { chars.push(c) }
    }
  }

  chars
}

fn is_refused_or_read_as(line: Str, appearance: Str) -> Bool {
  statement = parse_line(line) catch _ { return true }
  statement == parse_line(appearance)
}

test "a line with any blank or invisible character is read as it looks, or refused" {
  line = "net GND A B"
  for (property, appearance) in [("White_Space", " "), ("Default_Ignorable_Code_Point", "")] {
    for c in chars_with(property) {
      for at in 5..=line.size {
        (before, after) = (line[..at], line[at..])
        expect is_refused_or_read_as("{before}{c}{after}", "{before}{appearance}{after}")
      }
    }
  }
}

test "a comment never hides what an editor may show as the next line" {
  ending = each("\r", "\u{b}", "\u{c}", "\u{85}", "\u{2028}", "\u{2029}")
  expect complaint("{each("", "net M A ")}# nets{ending}net N B C")
    == "lines must end in LF or CR LF"
}

test "a letter is the same however its accents were typed" {
  for c in chars_with("Letter") {
    composed = "net {c} {c}"
    decomposed = unicode.nfd(composed)
    if decomposed != composed { expect parse_line(decomposed) == parse_line(composed) }
  }
}

test "names in other alphabets, page breaks, and comments in any encoding are still read" {
  expect parse_line("net ШИНА µ1 Ω°") == :net("ШИНА", ["µ1", "Ω°"])
  expect parse_line("\u{c}wire A B\u{c}") == :wire("A", "B")
  expect parse_line(concat(["wire A B # 5\u{a0}V\u{200b}", [0x85, 0xe9], "."])) == :wire("A", "B")
}
