// What the rig reports. Each range is part of a type, so it's checked once, where it's read.

// Times and numbers stay well below the largest Int, so that a sum of two can't overflow.
pub const max_time = 1 << 61
pub const max_number = 1 << 61
pub const max_batch_size = 16_384

// Nanoseconds on the phone's clock.
pub type Time = Int where 0 <= it <= max_time

// A record's place in the trace. The rig counts from 1, in order of time.
pub type Number = Int where 0 <= it <= max_number

// A task's id, such as a kernel's thread id.
pub type TaskId = u32 where it >= 1

pub type Processor = u8

// The name of a task or a viewer.
pub type Name = Text where 1 <= it.size <= 64 and is_printable(it)

pub type Event =
  | wake(by: TaskId?)  // It became ready to run. An interrupt's wake has no task.
  | run                // It got a processor.
  | sleep              // It blocked or exited.
  | preempt            // It lost its processor, and is still ready to run.

// In a wake or a preempt, the processor is the one that the task now waits for.
pub data Record { time: Time, task: TaskId, event: Event, processor: Processor? = none }

// Records with consecutive numbers.
pub data Batch { first: Number, records: List<Record> }
  where first >= 1 and records.size >= 1 and first + records.size - 1 <= max_number

pub fn Batch.last(self) -> Number { @first + @records.size - 1 }
pub fn Batch.start(self) -> Time { @records[0].time }
pub fn Batch.end(self) -> Time { @records[@records.size - 1].time }

pub spec fn Batch.record(self, number: Int) -> Record? {
  if @first <= number <= @last() { @records[number - @first] } else { none }
}

// Whether text from one client is safe to show on another's screen.
pub fn is_printable(text: Str) -> Bool { text.char_list().all(c => not c.is_unsafe_to_print()) }
