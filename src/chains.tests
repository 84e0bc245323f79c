import random
import ./model { Model }
import ./records { Event }
import ./trace { send }

test "a chain stops at missing records, and goes on once they arrive" {
  var source = Trace()
  send(edit source, 1, [(1, 3, :wake(none)), (2, 3, :run)])
  send(edit source, 4, [
    (4, 2, :run),
    (5, 1, :wake(2)),
    (6, 2, :sleep),
    (7, 2, :wake(3)),
    (9, 1, :run),
  ])
  own_wake = Link { time: 5, woken: 1, waker: 2 }
  expect find_stall(source, 1, 0, 99)
    == Stall { from: 5, to: 9, chain: Chain { links: [own_wake], end: :missing_records } }

  send(edit source, 3, [(3, 2, :wake(3))])
  expect find_stall(source, 1, 0, 99)?.chain == Chain {
    links: [
      own_wake,
      Link { time: 3, woken: 2, waker: 3 },
      Link { time: 1, woken: 3, waker: none },
    ],
    end: :interrupt,
  }
}

test "a preempted task's chain begins with its last wake, however long ago that was" {
  var source = Trace()
  send(edit source, 1, [(0, 1, :wake(2))])
  send(
    edit source,
    2,
    List.filled_by(5_001, i => (i, u32(1), if i % 2 == 0 { Event.run } else { :preempt })),
  )
  send(edit source, 5_003, [(6_000, 1, :preempt), (6_009, 2, :run)])
  chain = Chain { links: [Link { time: 0, woken: 1, waker: 2 }], end: :no_wake }
  expect find_stall(source, 1, 0, 9_999) == Stall { from: 6_000, to: none, chain }
  expect find_stall(source, 1, 2_000, 5_000) == Stall { from: 2_001, to: 2_002, chain }
  expect find_stall(source, 1, 5_000, 6_000) is none
}

test "a chain of tasks that take turns is cut off, even if every time ties" {
  var source = Trace()
  for turn in 0..100 {
    (task, other) = (u32(1 + turn % 2), u32(2 - turn % 2))
    send(edit source, 3 * turn + 1, [(0, task, :run), (0, other, :wake(task)), (0, task, :sleep)])
  }

  send(edit source, 301, [(5, 1, :run)])
  chain = find_stall(source, 1, 0, 5)?.chain else panic("task 1 waited")
  expect chain.links.size == 64 and chain.end == :too_long
}

test "stalls and their chains agree with the model" (seed: u64) {
  compare_stalls_with_model(seed, scale: 1)
}

test "stalls and their chains agree with the model in lanes of many nodes" {
  compare_stalls_with_model(u64(each(0..8)), scale: 25)
}

fn compare_stalls_with_model(seed: u64, scale: Size) {
  var rng = random.new(seed)
  all = model.random_records_on(edit rng, 40 * scale)
  var source = Trace(), expected = Model(all.size)
  for batch in model.random_batches(edit rng, all, scale) {
    _ = source.add(batch)
    expected.add(batch)
    (task, from) = (u32(1 + rng.below(model.task_count)), rng.below(60 * scale))
    to = from + rng.below(20 * scale)
    found = find_stall(source, task, from, to).map(stall => model.Explanation {
      from: stall.from,
      to: stall.to.map(time => Int(time)),
      links: stall.chain.links.map(
        link => (Int(link.time), Int(link.woken), Int(link.waker else 0))
      ),
      end: stall.chain.end.name,
      processor: stall.processor,
    })

    expect found == expected.explain(task, from, to)
  }
}

test "a wait that ends at the last possible time has ended" {
  var source = Trace()
  send(edit source, 1, [(0, 1, :preempt), (records.max_time, 1, :run)])
  expect find_stall(source, 1, 0, 1)?.to == records.max_time
}
