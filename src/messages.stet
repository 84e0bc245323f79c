// Builds the frames that the server sends. PROTOCOL.md has the layout of each.
import ./archive { Gap }
import ./frames
import ./records { Number }
import ./refusal { Refusal }

pub fn done() -> List<u8> {
  frames.build('k', _ => {})
}

pub fn refused(refusal: Refusal) -> List<u8> { frames.build('e', out => out.push(refusal.code)) }

pub fn accepted(added: Int, complete_through: Number) -> List<u8> {
  frames.build('a', out => {
    out.put_be32(u32(added))
    out.put_be64(u64(complete_through))
  })
}

pub fn gaps(highest: Number, found: [Gap]) -> List<u8> {
  frames.build('g', out => {
    out.put_be64(u64(highest))
    for gap in found {
      for field in [gap.first, gap.last, gap.start, gap.end] { out.put_be64(u64(field)) }
    }
  })
}
