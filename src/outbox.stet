// Bytes on their way to the editor, with the places where it has to catch up before it gets more.
// `protection` decides where those go.

// Each pause is the number of bytes that come before it.
pub type Outbox { pub readonly bytes: List<u8> = [], pub readonly pauses: List<Size> = [] }
  claim every pause in @pauses { pause <= @bytes.size }
  claim @pauses.is_sorted()

pub fn Outbox.new(take bytes: List<u8> = []) -> Outbox { Outbox { bytes } }

pub fn Outbox.add(edit self, bytes: [u8]) { @bytes.extend(bytes) }

pub fn Outbox.add_with_pause(edit self, bytes: [u8], pause: Size) {
  require pause <= bytes.size

  @pauses.push(@bytes.size + pause)
  @bytes.extend(bytes)
}

pub fn Outbox.append(edit self, more: Outbox) {
  claim @bytes == old @bytes + more.bytes

  start = @bytes.size
  @bytes.extend(more.bytes)
  for pause in more.pauses { @pauses.push(start + pause) }
}

// Returns the bytes before the next pause.
pub fn Outbox.ready(self) -> [u8] { @bytes[..(@pauses.first() else @bytes.size)] }

pub fn Outbox.is_paused(self) -> Bool { @pauses.first() == 0 }

// Drops bytes that have been sent.
pub fn Outbox.remove_first(edit self, count: Size) {
  require count <= @ready().size
  claim @bytes == (old @bytes)[count..]

  @pauses = @pauses.map(pause => pause - count)
  @bytes.remove_range(0, count)
}

pub fn Outbox.resume(edit self) { @pauses.retain(pause => pause > 0) }

pub fn Outbox.drop_pauses(edit self) { @pauses.clear() }
