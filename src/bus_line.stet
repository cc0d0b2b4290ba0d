// A circular bus line. Each decimal of the line file is held exactly, in thousandths.

pub const max_stops = 500
pub const max_name_size = 64
pub const max_written_rate = 1_000_000

// The load units that make β = 1.
pub const full_load = 60_000_000

pub type BusCount = Int where 2 <= it <= 200
pub type StopName = Text where 1 <= it.size <= max_name_size and has_only_name_characters(it)
pub type RunTime = Int where 1 <= it <= 36_000_000
pub type FixedTime = Int where 0 <= it <= 36_000_000
pub type BoardingTime = Int where 0 <= it <= 60_000
pub type Gain = Int where 0 <= it <= 1000

// RATE's limit applies only to the number in the file, which demand can multiply by ten (R17).
pub type WrittenRate = Int where 0 <= it <= max_written_rate
pub type ArrivalRate = Int where 0 <= it <= 10 * max_written_rate

pub data Stop {
  name: StopName,
  run: RunTime,
  fixed: FixedTime,
  rate: ArrivalRate,
  board: BoardingTime,
  forward: Gain,
  backward: Gain,
}

pub data Line { buses: BusCount, stops: List<Stop> } where 1 <= stops.size <= max_stops

fn has_only_name_characters(text: Str) -> Bool {
  text.bytes.all(byte => byte is 'a'..='z' | 'A'..='Z' | '0'..='9' | '_' | '-')
}

// R1.
pub fn Stop.load_units(self) -> Int { @rate * @board }
