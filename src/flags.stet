// Something that the reader of the table should check, and the line of the file where it arose.
pub data Flag { line: Int, message: Text }
