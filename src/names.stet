// The names of stations, crews and engineers.

const max_name_size = 64

// A name is kept in capitals, so that "ts-1" and "TS-1" can't be two stations.
pub type Name = Text where is_name(it)

fn is_name(text: Str) -> Bool {
  1 <= text.size <= max_name_size
    and text.bytes.all(c => c is 'A'..='Z' | '0'..='9' | '-' | '_' | '.' | '+' | '/')
}

pub fn parse(word: Str) -> Name? {
  claim if result is some(name) { name == word.upper_ascii() }
  claim every name: Name {
    if word == name { result == name }
  }

  Name.of(word.upper_ascii())
}

expect parse("ts-12+50") == "TS-12+50"
expect parse("az09-_.+/") == "AZ09-_.+/"
expect parse("a".repeat(64)) is not none
expect parse(each("", "a b", "é", "a\n", "a".repeat(65))) is none
