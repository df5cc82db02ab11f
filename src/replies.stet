// Words the longer replies. Callers count stitches and needles from 1.
import ./geometry { Point }
import ./plan { Plan }

pub fn plan_listing(plan: Plan) -> Text {
  var out = "OK stitches={plan.drops.size}\n"
  for index, drop in plan.drops { add_stitch(edit out, "STITCH", index, drop.at) }

  out.add("END")
  out
}

fn add_stitch(edit out: Text, verb: Str, index: Size, at: Point) {
  out.add("{verb} {index + 1} {at.x} {at.y}\n")
}
