test "a partition keeps its size when its priority changes" {
  var recorder = Recorder()
  recorder.reorder(3, 0)
  expect recorder.partitions.map(it => it.capacity) == [5000, 3000, 10_000, 6000]
  expect Instrument.all.map(it => recorder.rank(it)) == [2, 3, 0, 1]
}

test "a boundary moves room between neighbors, until one has none" {
  var recorder = Recorder()
  recorder.move_boundary(1, 500)
  expect recorder.partitions.map(it => it.capacity) == [3000, 10_500, 5500, 5000]
  recorder.move_boundary(0, -9000)
  recorder.move_boundary(2, 9000)
  expect recorder.partitions.map(it => it.capacity) == [0, 13_500, 10_500, 0]
}
