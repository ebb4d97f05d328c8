test "a lifted scene takes no time" {
  scenes = [
    Scene { id: 1, length: 100 },
    Scene { id: 2, length: 20, is_lifted: true },
    Scene { id: 3, length: 3 },
  ]
  expect running_time(scenes) == 103
  expect lifted_time(scenes) == 20
  expect [0, 1, 2, 3].map(at => start_time(scenes, at)) == [0, 100, 100, 103]
}

expect running_time([]) == 0
