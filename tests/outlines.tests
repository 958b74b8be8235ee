// Which outlines are refused as twisted, and which are accepted.
import math { pi }
import random
import tow { Unit, arc, follow, point }
import ./model
import ./scenes { straight_road, van }

const straight = straight_road(100.0)

test "an outline with two corners swapped is refused" {
  var twisted = van
  twisted.outline.swap(0, 1)
  expect follow(straight, [van, twisted]) fails :twisted_outline(1)
}

test "an outline is refused even if only a small part of it is twisted" {
  // The two sides cross just before the nose, whose area is about a millionth of the body's.
  outline = [point(0.0, -1.0), point(4.0, 0.001), point(4.0, -0.001), point(0.0, 1.0)]
  expect follow(straight, [Unit { ..van, outline }]) fails :twisted_outline(0)
}

test "an outline of thousands of corners in no order is refused at once" {
  var outline = arc(point(1.0, 0.0), 2.0, 0.0, 2.0 * pi, 2000), rng = random.new(1)
  rng.shuffle(edit outline)
  expect follow(straight, [Unit { ..van, outline }]) fails :twisted_outline(0)
}

type Tangle = star | cloud | scribbled_line

test "any large outline that keeps crossing itself is refused at once" {
  var rng = random.new(1)
  tangle = each(Tangle.all)
  outline = List.filled_by(3001, index => match tangle {
    :star => model.toward(2.0 * pi * F64(index * 1400) / 3001.0)
    :cloud => point(rng.float(), rng.float())
    :scribbled_line => point(0.1, 0.37) * rng.float()
  })

  expect follow(straight, [Unit { ..van, outline }]) fails :twisted_outline(0)
}

test "an outline that isn't twisted may cross itself 1000 times more than it has corners" {
  // Each edge of this star passes `skipped` corners, and it crosses itself that often for each.
  (skipped, is_refused) = each((10, false), (11, true))
  outline =
    List.filled_by(103, index => model.toward(2.0 * pi * F64(index * (skipped + 1)) / 103.0))
  expect (follow(straight, [Unit { ..van, outline }]) fails :twisted_outline(0)) == is_refused
}

type Shape = disc | gear | there_and_back

test "any large outline that goes round its body once is accepted" {
  shape = each(Shape.all)
  outline = List.filled_by(3000, index => {
    spoke = model.toward(2.0 * pi * F64(index) / 3000.0)
    match shape {
      :disc => spoke
      :gear => spoke * (1.0 + 0.1 * F64(index % 2))
      :there_and_back => point(0.1, 0.37) * spoke.rotate(model.toward(0.3)).x
    }
  })

  expect follow(straight, [Unit { ..van, outline }]) succeeds
}
