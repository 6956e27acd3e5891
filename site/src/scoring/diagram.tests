import ./cuts { cuts_of }
import ./design { Design, Shape }
import ./footprint { footprint_of }
import ./geometry { distance_to_path }
import ./samples { across, crowds, on_oval, on_round, usual_oval, usual_round }

fn layout_of(design: Design) -> Layout { lay_out(footprint_of(design), cuts_of(design)) }

test "a loaf of the usual size is drawn in millimeters, with its numbers on it" {
  (shape, loaf) = each((Shape.round, usual_round), (Shape.oval, usual_oval))
  design = Design { shape, strokes: List.filled(240, across(0)) }
  layout = layout_of(design)
  expect layout.loaf == loaf and layout.room == loaf and layout.cuts == cuts_of(design)
}

test "a loaf and its cuts are scaled alike" {
  design = Design { strokes: [across(50)] }
  layout = layout_of(each(on_round(design, 12), on_round(design, 30), on_oval(design, 36, 10)))
  expect layout.room == layout.loaf and 100.0 <= layout.loaf.half_width <= 130.0
  expect layout.cuts[0].path.map(at => layout.loaf.spot_at(at)) == across(50).trail
}

test "a full loaf of any size has room for every number, and each leads to its own cut" {
  set_time_limit(120s)
  for strokes in crowds() {
    design = Design { strokes }
    for sized in [on_round(design, 12), on_oval(design, 20, 10), on_oval(design, 36, 10)] {
      layout = layout_of(sized)
      expect layout.labels.size == 240 and layout.radius == 2.9
      for i, label in layout.labels {
        expect layout.room.reach(label.at) <= 1.0
        expect distance_to_path(layout.cuts[i].path, label.on_cut) < 0.001
      }
    }
  }
}
