fn sample(number: pack.SampleNumber) -> Sample { Sample { number, time: 0, readings: [] } }

test "a buffer keeps the latest samples, and finds them by number" {
  var buffer = Buffer.new(history: 1, backlog: 0)
  expect buffer.get(0) is :not_yet
  for number in 0..3 { expect buffer.publish(sample(number)) }

  expect buffer.get(0) is :dropped
  expect buffer.get(1) is :found(second) and second.number == 1
  expect buffer.get(2) is :found(third) and third.number == 2
  expect buffer.get(3) is :not_yet
}

test "a buffer refuses a gap or a repeat" {
  var buffer = Buffer.new(history: 1, backlog: 0)
  expect buffer.publish(sample(0))
  expect not buffer.publish(sample(each(0, 2)))
  expect buffer.next_number() == 1
}
