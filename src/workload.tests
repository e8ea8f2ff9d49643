import ./script { parse_line }

test "a made-up script lasts as long as was asked, and suits any cluster" (seed: Int, ms: u16) {
  var workload = Workload.new(seed), total = 0
  workload.generate(ms, step => {
    if step is :wait(pause) { total += pause }
    expect parse_line(step.line(), 1) == step
  })

  expect total == ms
}
