test "a bus is packed only above its comfortable load" {
  expect [32, 33, 48, 49].map(crowding) == [:seated, :standing, :standing, :packed]
}
