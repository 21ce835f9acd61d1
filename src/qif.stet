// Cuts a QIF file into sections, records and fields, without judging what they say.

pub data Field { line: Int, letter: u8, value: Text }

// A record that isn't finished had no caret before the next header or the end of the file.
pub data Record { line: Int, fields: List<Field>, is_finished: Bool }

pub type Kind = investments | banking | accounts | securities | prices | other

// The records under one header, of which `read` gives at least one. `account` is the last one that
// the file named before it.
pub data Section { kind: Kind, account: Text, records: List<Record> = [] }

pub fn Record.field(self, letter: u8) -> read Field? {
  @fields.first_where(field => field.letter == letter and not field.value.is_empty())
}

// A field that's blank counts as missing.
pub fn Record.get(self, letter: u8) -> Str? {
  field = try @field(letter)
  field.value
}

table kind_of(header: Str) -> Kind {
  "!type:invst" or "!type:port" or "!type:mutual" or "!type:401(k)/403(b)" => :investments
  "!type:bank" or "!type:cash" or "!type:ccard" or "!type:otha" or "!type:othl" => :banking
  "!account"       => :accounts
  "!type:security" => :securities
  "!type:prices"   => :prices
  else             => :other
}

// What Windows-1252 has for the bytes from 0x80 to 0x9f. Its other bytes are Latin-1.
const windows_letters: List<Char> =
  "€\u{81}‚ƒ„…†‡ˆ‰Š‹Œ\u{8d}Ž\u{8f}\u{90}‘’“”•–—˜™š›œ\u{9d}žŸ".char_list()

// Each line is judged alone, since a file may have been joined from old exports and new ones.
fn decode(line: [u8]) -> Text {
  if line.utf8() is some(text) { return text.trim_prefix("\u{feff}") }
  var text = ""
  for byte in line {
    text.push_char(if byte is 0x80..=0x9f { windows_letters[byte - 0x80] } else { Char(byte) })
  }

  text
}

// Lines end in CR LF, LF or, from old Macs, CR. DOS marked the end of a file with Ctrl-Z.
fn lines_of(input: [u8]) -> List<Text> {
  plain = input.replace("\r\n", "\n").replace("\r", "\n").replace("\u{1a}", "")
  plain.split('\n').map(line => decode(line))
}

type Reader {
  sections: List<Section> = [],
  // A file that begins with no header is taken to hold investments.
  section: Section = Section { kind: :investments, account: "" },
  account: Text = "",
  fields: List<Field> = [],
}

fn Reader.end_record(edit self, is_finished: Bool) {
  if @fields.is_empty() { return }
  line = @fields[0].line
  record = Record { line, fields: replace(edit @fields, []), is_finished }
  if @section.kind is :accounts and record.get('N') is some(name) { @account = name }
  @section.records.push(record)
}

fn Reader.start_section(edit self, kind: Kind) {
  @end_record(false)
  ended = replace(edit @section, Section { kind, account: @account })
  if not ended.records.is_empty() { @sections.push(ended) }
}

fn Reader.read_line(edit self, line: Int, whole: Str) {
  var text = whole.trim()

  // Where two files were joined, the second may begin on the line of the first one's last caret.
  while text.strip_prefix("^") is some(rest) {
    @end_record(true)
    text = rest.trim_prefix("\u{feff}").trim()
  }

  letter = text.get(0) else return
  if letter == '!' {
    header = text.lower_ascii().replace(" ", "")
    is_option = header.starts_with("!option") or header.starts_with("!clear")
    if not is_option { @start_section(kind_of(header)) }
  } else {
    value = if letter < 0x80 { text[1..].trim() } else { text }
    @fields.push(Field { line, letter, value })
  }
}

pub fn read(input: [u8]) -> List<Section> {
  var reader = Reader {}
  for index, line in lines_of(input) { reader.read_line(index + 1, line) }
  reader.start_section(:other)
  take reader.sections
}
