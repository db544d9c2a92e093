import ./edits { Action }
import ./events { Event }

const now = MonotonicTime.distant_past() + 1h

fn three_cells() -> Tracker {
  brain = tables.parse("fragment\nx\ny\nz\n", "a,b\n", "pre,post\nx,z\ny,z\nz,y\nx,y\n")
  Tracker.new(brain, Policy { settle: 5s })
}

fn Tracker.make(edit self, action: Action, a: Size, b: Size) {
  _ = @apply(Edit { action, a, b }, now)
}

test "a shape is published once, with its contacts and ancestry" {
  var tracker = three_cells()
  tracker.make(:join, 1, 0)
  expect tracker.start_next(now + 5s) == 4
  expect tracker.accept(4, "mesh\n") is some(shape)
    and Event.shape(shape).line()
      == `{"event":"shape","cell":4,"fragments":["x","y"],"parents":[1,2],"ancestors":[1,2],`
        + `"outputs":[{"cell":3,"contacts":2},{"cell":4,"contacts":1}],`
        + `"inputs":[{"cell":3,"contacts":1},{"cell":4,"contacts":1}],"shape":"mesh\n"}`
        + "\n"
  expect tracker.accept(4, "mesh") is none
}

test "a shape that comes after its cell was retired is dropped" {
  var tracker = three_cells()
  tracker.make(:join, 0, 1)
  expect tracker.start_next(now + 5s) == 4
  tracker.make(:join, 1, 2)
  expect tracker.accept(4, "mesh") is none and tracker.start_next(now + 5s) == 5
}

test "an edit that changes no cell still delays its request" {
  var tracker = three_cells()
  tracker.make(:join, 0, 1)
  _ = tracker.apply(Edit { action: :join, a: 0, b: 1 }, now + 4s)
  expect tracker.start_next(now + 8s) is none and tracker.start_next(now + 9s) == 4
}

test "a refused edit doesn't delay a request" {
  var tracker = three_cells()
  tracker.make(:join, 0, 1)
  expect tracker.apply(Edit { action: :cut, a: 0, b: 2 }, now + 4s) fails :no_such_link
  expect tracker.start_next(now + 5s) == 4
}

test "after a restart, the changed cells that weren't published start afresh, in order" {
  var tracker = three_cells()
  tracker.make(:join, 0, 1)
  tracker.make(:cut, 0, 1)

  // Cell 3 is a starting cell, and 4 has been retired.
  var all_owed = copy tracker
  expect all_owed.resume(Set(), now + 1m) == [5, 6]
  expect all_owed.start_next(now + 1m + 4999ms) is none
  expect all_owed.start_next(now + 1m + 5s) == 5 and all_owed.start_next(now + 1m + 5s) == 6

  expect tracker.resume(Set.of([CellId(4), 5]), now) == [6]
  expect tracker.start_next(now + 1h) == 6 and tracker.start_next(now + 1h) is none
}

test "a wanted cell waits to settle, and wanting it again changes nothing" {
  var tracker = three_cells()
  tracker.want(2, now)
  tracker.want(2, now + 4s)
  expect tracker.start_next(now + 4999ms) is none and tracker.start_next(now + 5s) == 2
  tracker.want(2, now + 6s)
  expect tracker.start_next(now + 1h) is none
  expect tracker.accept(2, "mesh") is some(shape) and shape.parents == [] and shape.ancestors == []
}

test "a cell that failed can be wanted, but not one that's unknown, retired or published" {
  var tracker = three_cells()
  tracker.make(:join, 0, 1)
  expect tracker.want(0, now) fails :no_such_cell("0")
  expect tracker.want(5, now) fails :no_such_cell("5")
  expect tracker.want(1, now) fails :retired(1)

  expect tracker.start_next(now + 5s) == 4 and tracker.record_failure(4, now + 5s)
  tracker.want(4, now + 5s)
  expect tracker.start_next(now + 10s) == 4 and tracker.accept(4, "mesh") is not none
  expect tracker.want(4, now + 10s) fails :published(4)
  tracker.make(:cut, 0, 1)
  expect tracker.want(4, now + 10s) fails :retired(4)
}

test "after a restart, a wanted starting cell is owed a shape unless it's retired or published" {
  var tracker = three_cells()
  for cell in [3, 2, 1] { tracker.want(cell, now) }

  var edited = copy tracker
  edited.make(:join, 0, 1)
  expect edited.resume(Set(), now) == [3, 4]

  expect tracker.resume(Set.of([CellId(2)]), now) == [1, 3]
  expect tracker.want(2, now) fails :published(2)
}
