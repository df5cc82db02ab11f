// Words the longer replies. Callers count stitches and needles from 1.
import ./design { Link }
import ./geometry { Point }
import ./plan { Plan }

pub fn plan_listing(plan: Plan) -> Text {
  var out = "OK stitches={plan.drops.size} trims={plan.trims()}\n"
  for index, drop in plan.drops {
    if index > 0 { out.add(link_line(drop.link)) }
    add_stitch(edit out, "STITCH", index, drop.at)
  }

  out.add("TRIM\nEND")
  out
}

table link_line(link: Link) -> Str {
  :sew  => ""
  :jump => "JUMP\n"
  :trim => "TRIM\n"
}

fn add_stitch(edit out: Text, verb: Str, index: Size, at: Point) {
  out.add("{verb} {index + 1} {at.x} {at.y}\n")
}
