// Turns styled lines and screens into plain text, for the tests to compare.
import ./diary { Line }

pub fn text_of(line: Line) -> Text { line.map(part => part.text).join("") }

pub fn text_of_page(lines: [Line]) -> Text { lines.map(text_of).join("\n") }

// The words with one space between them, however they were padded or wrapped.
pub fn words_of(text: Str) -> Text { text.words().list().join(" ") }
