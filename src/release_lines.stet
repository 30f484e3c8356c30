// The text of a map release, in which each line is a word and then numbers.
import ./junctions { JunctionId }
import ./listings { InputError }

pub type Change =
  | add_road(from: JunctionId, to: JunctionId, length: u32)
  | remove_road(from: JunctionId, to: JunctionId)
  | remove_junction(id: JunctionId)
  | divide(from: JunctionId, to: JunctionId, middle: JunctionId, distance: u32)
  | join(id: JunctionId)

pub data Line { number: Int, change: Change }

// Reads standard input if there's no file.
pub fn read(file: Path?) -> List<Line> {
  var lines = List<Line>()
  listings.each_line(file, (number, line) => {
    text = line.cut('#').0.trim_start()
    word = text.words().first() else return
    change = parse(word, text[word.size..]) else fail InputError.bad_line(number, form_of(word))
    lines.push(Line { number, change })
  })

  lines
}

fn parse(word: [u8], rest: [u8]) -> Change? {
  numbers = try listings.numbers_in(rest)
  match (word, numbers[..]) {
    ("add-road", [from, to, length]) => :add_road(from, to, try u32.of(length))
    ("remove-road", [from, to]) => :remove_road(from, to)
    ("remove-junction", [id]) => :remove_junction(id)
    ("divide", [from, to, middle, distance]) => :divide(from, to, middle, try u32.of(distance))
    ("join", [id]) => :join(id)
    else => none
  }
}

table form_of(word: [u8]) -> Str {
  "add-road"        => "add-road FROM TO LENGTH"
  "remove-road"     => "remove-road FROM TO"
  "remove-junction" => "remove-junction ID"
  "divide"          => "divide FROM TO NEW DISTANCE"
  "join"            => "join ID"
  else              => "add-road, remove-road, remove-junction, divide or join"
}
