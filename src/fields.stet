// Fields that several routes read from a request.
import error
import ./mapping
import ./marking { Option, OptionCount }

const code_bytes = ascii_set_where(c => c is 'A'..='Z' | '0'..='9' | '-')

// Names a booklet or a candidate. With one case only, there's one way to spell each.
pub type Code = Text
  where 1 <= it.size <= 32 and it.skip(0, code_bytes) == it.size,
    "must be 1 to 32 capital letters, digits or hyphens"

pub type Letter = Text where it.size == 1, "must be one letter"

// Returns none unless the letter names one of the first `count` options.
pub fn option_among(count: OptionCount, letter: Letter) -> Option? {
  option = try mapping.option_of(letter[0])
  if option < count { option } else { none }
}

// Returns a 400 that names the field at fault.
pub fn invalid(field: Str, take reason: error.Sentence) -> error.Error {
  error.with_field(error.bad_request(reason), field)
}
