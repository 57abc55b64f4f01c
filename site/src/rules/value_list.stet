// Reads the list that a loop with values goes by: a heading, and then a row for each turn.
import unicode
import ./layout { Part }
import ./limits { Turns, most_turns }
import ./text_box { capacity }

// The boxes that a list can fill in.
pub table Field | part: Part {
  name          | :name
  email         | :email
}

pub fn Field.label(self) -> Str { @part.label }

// One turn's value for each listed box.
pub type Row = Map<Field, Text>

const turn_number = `{n}`

pub type ListFault =
  | no_heading
  | unknown_heading(Text)
  | repeated_heading(Field)
  | no_rows
  | too_many_rows(Int)
  | no_turns
  | wrong_cells(line: Int, found: Int, expected: Int)
  | control_character(line: Int)
  | too_long(line: Int, field: Field, length: Int)

// Blank lines count towards a line's number.
type Line { number: Int, text: Text }

pub type ValueList { heading: Text?, lines: List<Line> }

pub fn ValueList.new(text: Str) -> ValueList {
  var heading: Text? = none, lines = List<Line>()
  for index, line in text.lines() {
    if unicode.trim(line).is_empty() { continue }
    if heading is none {
      heading = line
    } else {
      lines.push(Line { number: index + 1, text: line })
    }
  }

  ValueList { heading, lines }
}

// The boxes that the heading names, in its order.
pub fn ValueList.fields(self) -> List<Field> {
  var fields = List<Field>()
  for cell in @cells_of(@heading else fail ListFault.no_heading) {
    word = unicode.trim(cell)
    field = Field.from_name(word.lower_ascii()) else fail ListFault.unknown_heading(word)
    if fields.has(field) { fail ListFault.repeated_heading(field) }
    fields.push(field)
  }

  fields
}

fn ValueList.cells_of(self, line: Str) -> List<Text> {
  separator =
    ["\t", ","].first_where(mark => @heading?.contains(mark) else false) else return [line]
  line.split_text(separator).list().map(cell => Text(cell))
}

// A lone row that has the turn's number is played for as many turns as she asks.
pub fn ValueList.asks_for_turns(self) -> Bool {
  @lines.size == 1 and @lines[0].text.contains(turn_number)
}

// A row for each turn.
pub fn ValueList.rows(self, turns: Turns?) -> List<Row> {
  fields = @fields()
  if @lines.is_empty() { fail ListFault.no_rows }
  if @lines.size > most_turns { fail ListFault.too_many_rows(@lines.size) }
  lines = if @asks_for_turns() {
    List.filled(turns else fail ListFault.no_turns, @lines[0])
  } else {
    @lines
  }

  var rows = List<Row>()
  for index, line in lines { rows.push(@row_of(line, fields, index + 1)) }
  rows
}

fn ValueList.row_of(self, line: Line, fields: [Field], turn: Int) -> Row {
  cells = @cells_of(line.text)
  if cells.size != fields.size {
    fail ListFault.wrong_cells(line.number, cells.size, fields.size)
  }

  if cells.any(has_control_character) { fail ListFault.control_character(line.number) }

  var row = Map<Field, Text>()
  for column, field in fields {
    value = unicode.trim(cells[column]).replace(turn_number, "{turn}")
    length = value.char_count()
    if length > capacity { fail ListFault.too_long(line.number, field, length) }
    row[field] = value
  }

  row
}

fn has_control_character(text: Str) -> Bool {
  for character in text.chars {
    if u32(character) is 0..=0x1f | 0x7f..=0x9f { return true }
  }

  false
}
