type Place = Int where -20 <= it <= 320

const phone = Sight {
  stage: Bounds { low: Point(0, 0), high: Point(300, 300) },
  covers: [
    Bounds { low: Point(6, 6), high: Point(294, 70) },
    Bounds { low: Point(16, 258), high: Point(142, 288) },
    Bounds { low: Point(154, 254), high: Point(288, 292) },
  ],
}

fn gap_to(box: Bounds, point: Point) -> F64 {
  point.distance_to(
    Point(point.x.clamp(box.low.x, box.high.x), point.y.clamp(box.low.y, box.high.y))
  )
}

test "a lone label shows whole wherever any of its handle is on the stage" {
  text = each("5", "9999.99999 of 9999.99")
  for covers in [[], phone.covers] {
    sight = Sight { stage: phone.stage, covers }
    for x in -5..=305 by 5 {
      for y in -5..=305 by 2 {
        handle = Point(F64(x), F64(y))
        wishes = [Wish { corner: 0, text, handle, lean: Point.at_angle(F64(x + y)) }]
        clutter = Clutter { sight, obstacles: [], marks: [handle] }
        box = arrange(wishes, 0, clutter)[0].box
        if covers.is_empty() {
          expect arrange(wishes, 1, clutter).map(it => it.box) == [box]
        }

        if not covers.any(it => it.contains(mark_at(handle))) { expect sight.shows_whole(box) }
      }
    }
  }
}

test "in a crowd, a label is beside its own handle and over no other" (
  spots: List<(Place, Place, u8)>,
) {
  wishes = List.filled_by(spots.size, corner => {
    (x, y, angle) = spots[corner]
    Wish {
      corner,
      text: "17.72 of 30",
      handle: Point(F64(x), F64(y)),
      lean: Point.at_angle(F64(angle)),
    }
  })

  marks = wishes.map(wish => wish.handle)
  for label in arrange(wishes, -1, Clutter { sight: phone, obstacles: [], marks }) {
    expect gap_to(label.box, marks[label.corner]).is_near(10.0, 1e-9)
    expect marks.all(mark => gap_to(label.box, mark) >= 6.0)
  }
}
