// Builds the frames that the server sends. PROTOCOL.md has the layout of each.
import ./frames
import ./refusal { Refusal }

pub fn done() -> List<u8> {
  frames.build('k', _ => {})
}

pub fn refused(refusal: Refusal) -> List<u8> { frames.build('e', out => out.push(refusal.code)) }
