import ../scoring/samples { across, on_oval }

test "another proof drops the bake and keeps the cuts and the loaf, and the same one does nothing" {
  dough = on_oval(Design { strokes: [across(0)] }, 20, 10)
  var trial = Trial.baked(oven.bake(dough))
  trial.choose(:ready)
  expect trial.bake()?.design == dough
  trial.choose(:young)
  expect trial.bake() is none and trial.design() == Design { ..dough, proofing: :young }
  trial.choose(:ready)
  expect trial.bake() is none and trial.design() == dough
}
