# The protocol

Both sides send frames over TCP. A frame is a `u32` size and then that many bytes, of which the first is a letter that gives its kind. Clients send capitals, and the server sends small letters.

- Numbers are unsigned and big-endian.
- `text` is a `u8` size and then UTF-8, with no control characters.
- `task` is a `u32` from 1 up, such as a thread id.

Each request gets exactly one reply, in order. A reply to a change is sent once it's on disk.

## Refusals
Any request may be answered by `e`, with a `u8` code.

| Code | Name | Meaning |
|-|-|-|
| 1 | malformed | It isn't a request, or a field is out of range. The server closes the connection. |
| 2 | full | A quota has been reached, or the server is out of memory, disk or connections. |
| 3 | unavailable | Try again later. A change may or may not have been saved. |
| 4 | denied | The token isn't one for that role. The server closes the connection. |

## Hello
A connection begins with `H`: a `u8` version, which is 1, a `u8` role, which is `R` for a rig, and the token as `text`. The reply is `k`.

## The rig
| Request | Fields | Reply |
|-|-|-|
| `N` name a task | `task`, `text` of 1 to 64 bytes. It replaces any earlier name. | `k` done |
