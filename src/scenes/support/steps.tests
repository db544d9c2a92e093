// Edits and requests that a test can draw, for the tables of `ring`.
import ./model { Model, names }

// The pauses add up to times just before, at and after a cell's settling and its helper's end.
pub table Pause | time: Duration {
  no_pause      | 0s
  moment        | 1ms
  short         | 4999ms
  settle        | 5s
  helper        | 10s
}

// A flip cuts the link if it's there, and makes it otherwise. The others may do nothing or be
// refused. A want is for the cell that `a` is in, and a guess is a request for any identifier.
pub type Verb = flip | join | cut | snip | want | guess

pub type Position = Int where 0 <= it < 6
pub data Step { verb: Verb, a: Position, b: Position, then: Pause }
pub type FewSteps = List<Step> where it.size <= 4
pub type Steps = List<Step> where it.size <= 20

// Applies the step to the model, and returns its line.
pub fn Step.make(self, edit expected: Model, now: Duration) -> Text {
  if @verb is :want | :guess {
    cell: Size = if @verb is :want { expected.cell_of(@a).id } else { @a + @b }
    expected.want(cell, now)
    return "want {cell}\n"
  }

  flipped = if expected.has_link(@a, @b) { Verb.cut } else { Verb.join }
  verb = if @verb is :flip { flipped } else { @verb }
  expected.apply(verb.name, @a, @b, now)
  "{verb.name} {names[@a]} {names[@b]}\n"
}
