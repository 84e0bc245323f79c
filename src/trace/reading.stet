// Reads a task's or a processor's lane, which is right even if the stored one isn't yet.
part of trace

// Returns the lane as its table has it, which may still have to be tied or redone.
fn stored_lane(lanes: Lanes, key: u32) -> Lane {
  claim result.spans() == spans_in(lanes, key)

  lanes.get(key) else weaving.blank_lane()
}

// ## Tasks

pub fn Trace.lane(self, task: u32) -> Lane {
  claim if @has_valid_tasks() { @timeline(task).matches(result.spans()) }

  if @backlog_row.get(0) is some(pending) { return @redone_lane(pending, task) }
  @loose_end().tie(stored_lane(@lanes, task))
}

// Returns the task's last span before this record that began with a wake or a sleep. Only its start
// can be relied on, which saves tying a lane for each link of a chain.
pub fn Trace.wake_or_sleep_before(self, task: u32, number: Int) -> Span {
  require number > 0
  spec line = @timeline(task)
  claim result.number < number and result.is_wake_or_sleep()
  claim if @is_valid() { line.has_start_of(result) }
  claim if @is_valid() {
    every later in result.number + 1..number {
      not (line.begins_span(later) and line.event(later) is :wake(_) | :sleep)
    }
  }

  lane = if @is_caught_up() { stored_lane(@lanes, task) } else { @lane(task) }
  lane.wake_or_sleep_before(number) else panic("record 0 counts as a sleep")
}

pub fn Trace.task_count(self) -> Int { @lanes.size() }

// Returns the first tasks after this one that have records.
pub fn Trace.tasks_after(self, task: u32, limit: Size) -> List<TaskId> {
  @lanes.all().after(task).limit(limit).keys().map(key => TaskId(key))
}

pub fn Trace.running_time(self, task: u32) -> Int {
  claim if @is_valid() {
    result == time_in(@timeline(task).spans(), :running, 0, @history().end())
  }

  lane = @lane(task)
  proof if @is_valid() {
    timeline.same_spans(@timeline(task), lane.spans(), @timeline(task).spans())
  }

  lane.summary(Window(0, @end(), @end())).running
}

// ## Processors

pub fn Trace.processor_lane(self, processor: Processor) -> Lane {
  claim if @is_valid() { result.spans() == @holding(processor).timeline().spans() }

  lane = if @backlog_row.get(0) is some(pending) {
    @redone_processor_lane(pending, processor)
  } else {
    stored_lane(@processor_lanes, processor)
  }

  proof if @is_valid() {
    line = @holding(processor).timeline()
    timeline.same_spans(line, lane.spans(), line.spans())
  }

  lane
}

fn Trace.processors(self) -> List<Processor> {
  claim every processor: Processor {
    result.has(processor) == (@processor_lanes.row(processor) is not none)
  }

  @processor_lanes.all().keys().map(key => Processor(key))
}

pub data HeldTime { processor: Processor, time: Int }

// Lists each processor that a run record names, in order.
pub fn Trace.held_times(self) -> List<HeldTime> {
  claim if @is_valid() {
    every processor: Processor {
      @holding(processor).is_never_taken() == every held in result { held.processor != processor }
    }
  }

  claim if @is_valid() {
    every held in result {
      held.time
        == time_in(@holding(held.processor).timeline().spans(), :running, 0, @history().end())
    }
  }

  @processors().map(processor => HeldTime {
    processor,
    time: @processor_lane(processor).summary(Window(0, @end(), @end())).running,
  })
}
