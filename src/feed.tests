with Feed = Buffer.new(history: 1, backlog: 0)

fn sample(number: pack.SampleNumber) -> Sample { Sample { number, time: 0, readings: [] } }

pub fn take_over() -> Rig {
  Feed.attach_rig(is_takeover: true) else panic("a takeover is accepted")
}

test "a buffer keeps the latest samples, and finds them by number" {
  rig = take_over()
  expect Feed.get(0) is :not_yet
  for number in 0..3 { expect Feed.publish(rig.key, sample(number)) }

  expect Feed.get(0) is :dropped
  expect Feed.get(1) is :found(second) and second.number == 1
  expect Feed.get(2) is :found(third) and third.number == 2
  expect Feed.get(3) is :not_yet
}

test "a buffer refuses a gap or a repeat" {
  rig = take_over()
  expect Feed.publish(rig.key, sample(0))
  expect not Feed.publish(rig.key, sample(each(0, 2)))
  expect Feed.next_number() == 1
}

test "a buffer takes nothing from a displaced rig" {
  displaced = take_over()
  rig = take_over()
  expect not Feed.publish(displaced.key, sample(0))
  expect Feed.publish(rig.key, sample(0))
}
