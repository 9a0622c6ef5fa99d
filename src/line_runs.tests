// Compares the lines with those that are drawn on a canvas.
import ./canvas { Canvas }
import ./lines
import ./runs { ink_of, position_of }

const width = 48
const inks = [0, 2, 4, 126, ink.paper, ink.stripes]

type Choice = Int where 0 <= it < 6
type Column = Int where 0 <= it < 40
type Drift = Int where -3 <= it <= 3

// A change of ink that starts in one row, and moves sideways in each of the rest of its rows.
data Change { column: Column, drift: Drift, color: Choice, first_row: Choice, rows: Choice }

// Six rows between two of paper. Where changes meet, there are empty runs.
fn runs_of(changes: [Change]) -> (List<Run>, List<Size>) {
  var found = List<Run>(), starts = List<Size>()
  for row in 0..8 {
    starts.push(found.size)
    found.extend([runs.run(row * width, 0), runs.run(row * width + 1, ink.paper)])
    var inside = List<Run>()
    for change in changes {
      if not (change.first_row < row <= min(change.first_row + 2 * change.rows + 1, 6)) { continue }
      column = (change.column + change.drift * (row - 3)).clamp(2, width - 2)
      inside.push(runs.run(row * width + column, inks[change.color]))
    }

    inside.sort_by_int(change => position_of(change))
    inside.push(runs.run((row + 1) * width - 2, ink.paper))
    inside.dedup_by(change => ink_of(change))
    found.extend(if ink_of(inside[0]) == ink.paper { inside[1..] } else { inside[..] })
  }

  starts.push(found.size)
  found.grow_by(1 + lanes, runs.run(8 * width, 0))
  (found, starts)
}

fn paint(found: [Run], rows: Int) -> Canvas {
  var picture = Canvas(width, rows, 255)
  for at in 1..found.size {
    picture.pixels[position_of(found[at - 1])..position_of(found[at])].fill(ink_of(found[at - 1]))
  }

  picture
}

test "the lines are the ones that a canvas gets" (changes: List<Change>, first_row: Choice) {
  for kept in [changes[..], changes.first_items(2), changes.first_items(5)] {
    (found, starts) = runs_of(kept)
    var expected = paint(found, 8), out = List.filled(room_for(found.size), Run(0))
    lines.draw(edit expected)

    start = Cursors {
      above: starts[first_row],
      here: starts[first_row + 1],
      below: starts[first_row + 2],
    }

    end = Cursors { above: starts[6], here: starts[7], below: starts[8] }
    count = add_lines(found, start, end, width, edit out)
    expect paint(out[..=count], 6 - first_row).pixels
      == expected.pixels[(first_row + 1) * width..7 * width]
  }
}
