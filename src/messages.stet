// Builds the frames that the server sends. PROTOCOL.md has the layout of each.
import ./archive { Gap }
import ./columns { Change, View, Width }
import ./frames
import ./markers { Marker, MarkerId, News }
import ./records { Number }
import ./refusal { Refusal }
import ./reports { Report }
import ./room { Leader, SeatId }
import ./state { TaskListing }
import ./trace { HeldTime, Status }

pub fn done() -> List<u8> {
  frames.build('k', _ => {})
}

pub fn refused(refusal: Refusal) -> List<u8> { frames.build('e', out => out.push(refusal.code)) }

pub fn accepted(added: Int, complete_through: Number) -> List<u8> {
  frames.build('a', out => {
    out.put_be32(u32(added))
    out.put_be64(u64(complete_through))
  })
}

pub fn gaps(highest: Number, found: [Gap]) -> List<u8> {
  frames.build('g', out => {
    out.put_be64(u64(highest))
    for gap in found {
      put_numbers(edit out, [gap.first, gap.last, gap.start, gap.end])
    }
  })
}

pub fn task_list(listings: [TaskListing]) -> List<u8> {
  frames.build('t', out => {
    for listing in listings {
      out.put_be32(listing.task)
      put_numbers(edit out, [listing.running_time])
      put_text(edit out, listing.name else "")
    }
  })
}

pub fn processor_list(held_times: [HeldTime]) -> List<u8> {
  frames.build('p', out => {
    for held in held_times {
      out.push(held.processor)
      put_numbers(edit out, [held.time])
    }
  })
}

pub fn report(found: Report) -> List<u8> { frames.build('o', out => put_report(edit out, found)) }

fn put_report(edit out: List<u8>, found: Report) {
  put_numbers(edit out, [found.idle, found.unknown, found.unlisted])
  for share in found.listed {
    out.put_be32(share.task)
    put_numbers(edit out, [share.time])
  }
}

pub fn status(trace: Status) -> List<u8> {
  frames.build('s', out => {
    put_numbers(edit out, [trace.start, trace.end, trace.record_count, trace.missing_count])
  })
}

pub fn view(shown: View, width: Width) -> List<u8> {
  frames.build('v', out => {
    out.put_be16(u16(width))
    put_numbers(edit out, [shown.from, shown.to, shown.stall_limit])
    for task in shown.tasks { out.put_be32(task) }
    if not shown.processors.is_empty() { out.put_be32(0) }
    for processor in shown.processors { out.put_be32(processor) }
  })
}

pub fn row(index: Size, changes: [Change]) -> List<u8> {
  frames.build('c', out => {
    out.push(u8(index))
    for change in changes {
      column = change.column
      out.put_be16(u16(change.index))
      put_numbers(edit out, [column.running, column.waiting, column.unknown])
      out.push(u8(column.has_stall))
    }
  })
}

pub fn leader(current: Leader?, receiver: SeatId) -> List<u8> {
  frames.build('l', out => {
    Leader { seat, name } = current else return
    out.push(u8(seat == receiver))
    put_text(edit out, name)
  })
}

pub fn marked(id: MarkerId) -> List<u8> { frames.build('i', out => put_numbers(edit out, [id])) }

pub fn marker_news(news: News) -> List<u8> {
  match news {
    :changed(id, marker) =>
      frames.build('m', out => put_marker(edit out, id, marker)) + holders(id, marker)
    :removed(id) => frames.build('u', out => put_numbers(edit out, [id]))
  }
}

// Returns no frame at all unless the marker's wait has a processor.
fn holders(id: MarkerId, marker: Marker) -> List<u8> {
  processor = marker.stall?.processor else return []
  frames.build('h', out => {
    put_numbers(edit out, [id])
    out.push(processor)
    if marker.report is some(found) { put_report(edit out, found) }
  })
}

fn put_marker(edit out: List<u8>, id: MarkerId, marker: Marker) {
  put_numbers(edit out, [id, marker.at])
  out.put_be32(marker.task)
  put_text(edit out, marker.author)
  put_text(edit out, marker.note)

  stall = marker.stall else return
  put_numbers(edit out, [stall.from, stall.to else 0])
  out.push(stall.chain.end.code)
  for link in stall.chain.links {
    put_numbers(edit out, [link.time])
    out.put_be32(link.woken)
    out.put_be32(link.waker else 0)
  }
}

fn put_text(edit out: List<u8>, text: Str) {
  out.push(u8(text.size))
  out.extend(text)
}

fn put_numbers(edit out: List<u8>, numbers: [Int]) {
  for number in numbers { out.put_be64(u64(number)) }
}
