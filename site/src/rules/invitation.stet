// An invitation is all that a link to a player's door holds.
import codec
import crc
import unicode
import ./clue { Clue, possible_clues }
import ./design { Design, RowCount }
import ./grid { Line, empty_line }
import ./tune { Chime, chime_count }

pub const longest_name = 30

pub type Name = Text where it.char_count() <= longest_name

pub data Invitation { design: Design, name: Name }

// As much of what was typed as a name can hold.
pub fn name_from(typed: Str) -> Name {
  var name = ""
  for char in typed.chars {
    if name.char_count() < longest_name { name.push_char(char) }
  }

  name
}

pub fn title_for(name: Str) -> Text {
  if unicode.trim(name).is_empty() { "A friend's door" } else { name }
}

// Such as "12345-21345-00000-12435-12345.a25-r1.416e6e.1f0c93d2", which has the rows, the clues,
// the name in hex, and a checksum that gives away a link that's cut short or damaged.
pub fn Invitation.code(self) -> Text {
  rows = @design.givens.map(line => line.map(placed => "{placed else 0}").join(""))
  sealed("{rows.join("-")}.{@design.clues.map(code_of).join("-")}.{codec.hex(@name)}")
}

fn sealed(body: Str) -> Text { "{body}.{Int(crc.crc32(0, body)).hex(8)}" }

fn code_of(clue: Clue) -> Text {
  match clue {
    :apart(a, b) => "a{a}{b}"
    :ahead(a, b) => "b{a}{b}"
    :never_at(chime, place) => "n{chime}{place + 1}"
    :restless(chime) => "r{chime}"
    :swaps(row, pairs) => "{"x".repeat(pairs)}{row}"
  }
}

// This only reads the code. Whether its door can be played is up to `Design.puzzle`.
pub fn Invitation.from_code(code: Str) -> Invitation? {
  if code != sealed(code.cut_last('.').0) { return none }
  [rows, clue_codes, name, _] = code.split('.').list() else return none
  var givens = List<Line>(), clues = List<Clue>()
  for digits in rows.split('-') { givens.push(try line_from(digits)) }
  possible = possible_clues(try RowCount.of(givens.size))
  if not clue_codes.is_empty() {
    for word in clue_codes.split('-') {
      clues.push(try possible.first_where(clue => code_of(clue) == word))
    }
  }

  name_bytes = try codec.from_hex(name)
  Invitation { design: Design(givens, clues), name: try Name.of(try name_bytes.utf8()) }
}

fn line_from(digits: Str) -> Line? {
  if digits.size != chime_count { return none }
  var line = empty_line
  for place, digit in digits.bytes {
    if digit != '0' { line[place] = try Chime.of(try digit.to_digit(10)) }
  }

  line
}
