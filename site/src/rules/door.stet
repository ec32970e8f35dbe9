// Each puzzle belongs to a door, and each street is harder than the one before it.
import json { Json }
import ./shortlist { Skill }

// `givens` is the fewest chimes that are placed between the first and last rows. `sentences` is the
// most clues that are in words, and `marks` is the most that say how many pairs swap.
pub table Street | title: Str | level: Str | rows: Size | skill: Skill | givens: Int
    | sentences: Int | marks: Int {
  larkspur | "Larkspur Lane" | "Gentle"  | 7  | :clues     | 8 | 1 | 0
  market   | "Market Row"    | "Steady"  | 9  | :clues     | 7 | 2 | 3
  echo     | "Echo Hill"     | "Hard"    | 11 | :memory    | 0 | 2 | 4
  belfry   | "Belfry Close"  | "Hardest" | 13 | :foresight | 0 | 3 | 5
}

// Clues that a puzzle doesn't need are dropped, and it's rare for one to need all that it may have.
pub fn Street.fewest_sentences(self) -> Int { max(@sentences - 1, 1) }

// That makes 120 doors, which is as many as there are tunes.
pub const doors_per_street = 30

pub type DoorNumber = Int where 1 <= it <= doors_per_street

pub data Door is Json { street: Street, number: DoorNumber }

pub const first_door = Door { street: :larkspur, number: 1 }

pub const all_doors: List<Door> = Street.all.flat_map(street => {
  List.filled_by(doors_per_street, index => Door { street, number: index + 1 })
})

pub fn Door.address(self) -> Text { "{@number} {@street.title}" }

// The door's name in a link, such as "echo-12".
pub fn Door.code(self) -> Text { "{@street.name}-{@number}" }

pub fn Door.from_code(code: Str) -> Door? {
  (street, some(number)) = code.cut('-') else return none
  Door { street: try Street.from_name(street), number: try DoorNumber.of(try number.to_int()) }
}
