test "left alone, the slab changes but its energy doesn't" {
  var world = World(each(Specimen.all), 1)
  before = world.slab.audit()
  for _ in 0..60 { world.step() }
  expect world.slab.audit() != before
  expect world.slab.audit().total() == before.total()
}
