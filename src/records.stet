// Splits a line file into records as its bytes arrive. Neither the file nor a line has a size
// limit, so this keeps only the bytes that could be part of a valid record.
import ./bus_line { max_name_size }

pub type Malformed = line(number: Int) | incomplete

pub data Record { line_number: Int, fields: List<List<u8>> }

const max_fields = 8

// A field may begin with any number of zeros. This many are already too long for a name, so
// dropping the rest changes no field's meaning.
const kept_zeros = max_name_size + 1

// No valid field is longer: those zeros, the longest number, and the CR of a line end.
const max_field_size = kept_zeros + "36000.000\r".size

pub type Splitter { record: Record, field: List<u8> = [], is_in_comment: Bool = false }

pub fn Splitter.new() -> Splitter { Splitter { record: Record { line_number: 1, fields: [] } } }

// Takes the next bytes of the file, and passes on each record that they complete.
pub fn Splitter.feed(edit self, bytes: [u8], handle: fn(Record) fails Malformed) {
  for byte in bytes {
    match byte {
      '\n' => {
        if @field.ends_with("\r") { _ = @field.pop() }
        @end_line(handle)
      }
      _ if @is_in_comment => {}
      '#' => {
        @end_field()
        @is_in_comment = true
      }
      ' ' | '\t' => @end_field()
      else => @add_to_field(byte)
    }
  }
}

// Call this at the end of the file too, since the last line may lack its end.
pub fn Splitter.end_line(edit self, handle: fn(Record) fails Malformed) {
  @end_field()
  if not @record.fields.is_empty() { handle(@record) }
  @record.fields.clear()
  @record.line_number += 1
  @is_in_comment = false
}

fn Splitter.end_field(edit self) {
  if @field.is_empty() { return }
  if @record.fields.size == max_fields { fail Malformed.line(@record.line_number) }
  @record.fields.push(replace(edit @field, []))
}

fn Splitter.add_to_field(edit self, byte: u8) {
  if byte == '0' and @field.size == kept_zeros and @field.all(kept => kept == '0') { return }
  if @field.size == max_field_size { fail Malformed.line(@record.line_number) }
  @field.push(byte)
}
