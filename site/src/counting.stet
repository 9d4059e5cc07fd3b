// The rows that the person has chosen to count.

import ./desk
import ./rules/count { Rows }

// The two ends, as they were given. Until they are, the count is of the rows left to weave, or of
// the whole carpet if it's finished.
var picked: (Int, Int)? = none

pub live is_picked = @picked is not none
live is_finished = desk.current.woven == desk.current.rows()

pub live ends =
  @picked else (if @is_finished { 0 } else { desk.current.woven }, desk.current.rows() - 1)

pub live rows = Rows.between(@ends.0, @ends.1, desk.current.rows())

pub fn pick(from: Int, to: Int) {
  last = desk.current.rows() - 1
  @picked = (from.clamp(0, last), to.clamp(0, last))
}

pub fn clear() { @picked = none }
