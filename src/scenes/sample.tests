// A short trace of two processors that several subjects use, and what viewers should see of it.
import ../client { add_buffer, lead, record_on, send, Message, Stall }
import ../main { connect_viewer }
import ../screen { Screen }

// Task 3 waits for processor 0, and then runs on processor 1.
pub fn two_processors() -> List<List<u8>> {
  [
    record_on(0, 100, 1, 'R'),
    record_on(1, 100, 2, 'R'),
    record_on(0, 200, 3, 'W'),
    record_on(0, 300, 1, 'P'),
    record_on(0, 300, 4, 'R'),
    record_on(1, 500, 2, 'S'),
    record_on(0, 500, 4, 'S'),
    record_on(1, 600, 3, 'R'),
    record_on(0, 700, 1, 'R'),
    record_on(1, 800, 3, 'S'),
  ]
}

// Task 3, and processors 0, 1 and 2.
pub const processor_view: List<Int> = [3, 0, 0, 1, 2]
pub const processor_rows: List<Text> = ["??!!!!##?", "?####..#?", "?####.##?", "?????????"]

pub fn view_processors(name: Str) -> Screen {
  var shown = Screen {}
  _ = shown.apply(connect_viewer(name))
  expect shown.apply(send(name, lead(9, 0, 900, 250, processor_view))) == [:done]
  shown
}

// Task 3's marker, for a wait that ends at this time.
pub fn marker_until(to: Int) -> Message {
  :marker(1, 200, 3, "ann", "", Stall { from: 200, to, chain_end: 0, links: [(200, 3, 0)] })
}

pub fn whole_marker() -> List<Message> {
  [marker_until(600), :holders(1, 0, (100, 0, 0, [(4, 200), (1, 100)]))]
}

// Picks records of `two_processors` by their numbers.
pub fn entries(numbers: [Int]) -> List<(Int, List<u8>)> {
  numbers.map(number => (number, copy two_processors()[number - 1]))
}

pub fn send_buffer(numbers: [Int]) -> List<Message> { send("rig", add_buffer(entries(numbers))) }
