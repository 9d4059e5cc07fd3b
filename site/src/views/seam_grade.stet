// How much a change of batch would show at one row.

import ../rules/seam { Seam, close_rows }

pub view SeamGrade(seam: Seam) {
  grade = seam.grade()

  <span
    class="badge"
    class.success={grade == :hidden}
    class.primary={grade == :faint}
    class.warning={grade == :visible}
  >
    {grade.label}
  </span>
  <span data-tip="Of the {seam.knots.with_commas()} knots within {close_rows} rows, {seam.of_color.with_commas()} are this color.">
    " {(seam.of_color * 100).ceil_div(seam.knots)}% of nearby knots"
  </span>
}
