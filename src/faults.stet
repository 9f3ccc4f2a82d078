// Explains to an engineer why a model can't be wired.
import ./design { Design }
import ./harness { Unbuildable }
import ./routing { End }
import ./units

fn end_name(design: Design, end: End) -> Text {
  match end.joint {
    :pin(pin) => design.pin_name(pin)
    :splice => "the splice at {design.point_names[end.point]}"
    :fuse(toward) =>
      "the fuse at {design.point_names[end.point]} toward {design.point_names[toward]}"
  }
}

fn wire_name(design: Design, from: End, to: End) -> Text {
  "the {design.signals[from.signal].name} wire between {end_name(design, from)} and {end_name(design, to)}"
}

fn lack_of_gauge(design: Design, from: End, to: End) -> Text {
  area = design.frame.tree.heaviest(design.frame.areas, from.point, to.point)
    else return "no gauge is rated for that"

  "no gauge is rated for that at or above its path's size of {units.show(area)}mm2"
}

pub fn explain(design: Design, problem: Unbuildable) -> Text {
  reason = match problem.fault {
    :no_supply(pin) => {
      signal = design.signals[pin.end.signal].name
      "{end_name(design, pin.end)} draws {units.show(pin.draws)}A, but nothing supplies {signal}"
    }
    :overloaded(from, to, load) => "{wire_name(design, from, to)} carries {units.show(load)}A, and {lack_of_gauge(design, from, to)}"
    :unfused(end) => "{design.signals[end.signal].name} has a fuse, but {end_name(design, end)} supplies it and isn't fused"
    :fuse_overloaded(end, rating, load) => "{end_name(design, end)} is fused at {units.show(rating)}A, but its wire carries {units.show(load)}A"
    :no_rating(end, load) => "{end_name(design, end)} on {design.signals[end.signal].name} has a load of {units.show(load)}A, and no rating carries that"
    :unprotected(from, to, fuse_current) => "the fuses can let {units.show(fuse_current)}A into {wire_name(design, from, to)}, and {lack_of_gauge(design, from, to)}"
    :no_length(from, to) =>
      "{wire_name(design, from, to)} would be 0mm long, so it needs some slack"
    :alone(end) => "{end_name(design, end)} is alone on {design.signals[end.signal].name}, so it would get no wire; if it may be left open, mark it optional"
  }

  "model {design.models[problem.model].name}: {reason}"
}
