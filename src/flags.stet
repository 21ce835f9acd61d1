// Something that the reader of the table should check. It has no line if it's about the whole file.
pub data Flag { line: Int?, message: Text }
