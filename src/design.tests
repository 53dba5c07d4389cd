import ./geometry/shapes { notched, triangle, walk }
import ./samples { rosettes, rosettes_json, white }

fn fault_after(change: fn(edit Design)) -> DesignFault? {
  var design = rosettes()
  change(edit design)
  design.fault()
}

test "the sample is sound" {
  expect rosettes().fault() is none and rosettes().sharpest_angle() == 90
}

test "each fault of a design is named" {
  open = walk([(1, 90)], 3)
  expect fault_after(it => it.pieces[1].shape = open) == :bad_piece(1, :not_closed)
  expect fault_after(it => it.frame = open) == :bad_frame(:not_closed)
  expect fault_after(it => it.pieces[1].name = "khatam") == :repeated_name
  expect fault_after(it => it.colors[1].name = "honey") == :repeated_name
  expect fault_after(it => it.pieces[0].colors = ["honey", "honey"]) == :repeated_name
  expect fault_after(it => it.pieces[2].colors = ["pink"]) == :unknown_color
  expect fault_after(it => it.keep_apart = [("blue", "pink")]) == :unknown_color
  expect fault_after(it => it.pieces[0].is_star = false) == :no_star
  expect fault_after(it => it.frame = triangle()) == :frame_too_sharp
  expect fault_after(it => it.tray[0].color = "honey") == :tray_not_offered
  expect fault_after(it => it.first_tile = white("khatam", 0, -1_000_000_001))
    == :first_tile_terms_too_large
  expect fault_after(it => it.pieces[1].shape = notched()) == :notch_too_sharp(1, "petal")
}

test "angles, lengths and colors are checked as they're read" {
  (good, bad) = each(
    (`"angle": 225`, `"angle": 220`),
    (`"angle": 225`, `"angle": 180`),
    (`"√2"`, `"0.5√2"`),
    (`"√2"`, `"1-√2"`),
    (`"√2"`, `"0"`),
    (`"√2"`, `"1001"`),
    ("#e0a030", "url(#x)"),
  )

  expect json.try_decode<Design>(rosettes_json.replace(good, bad)) is none
}
