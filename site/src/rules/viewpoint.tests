test "standing on the watched moon swaps the two, and keeps the kind of view" {
  var viewpoint = Viewpoint()
  viewpoint.stand_on(:jig)
  viewpoint.watch(:reel)
  viewpoint.set_mode(:pinned)
  viewpoint.stand_on(:reel)
  expect viewpoint.pair() == some((Moon.reel, Moon.jig)) and viewpoint.mode == :pinned
}

test "nothing can be watched or followed until there's a moon to stand on" {
  var viewpoint = Viewpoint()
  viewpoint.watch(:reel)
  viewpoint.set_mode(:turning)
  expect viewpoint == Viewpoint()
}
