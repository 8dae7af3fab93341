// Places in the input files, and mistakes in them.

// `file` is a position in the list of files that were given. Lines and columns count from 1.
pub data Location { file: Int, line: Int, column: Int }

pub Location is Ordered

pub fn Location.describe(self, file_names: [Text]) -> Text {
  "{file_names[@file]}:{@line}:{@column}"
}

// A name as it was written, and where.
pub data Name { text: Text, at: Location }

// Something that stops the input from being checked at all, such as a syntax error.
pub data InputError { at: Location, message: Text }

pub fn error(at: Location, message: Str) -> InputError { InputError { at, message } }
