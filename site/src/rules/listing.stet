// What the catalog shows under a filter: the table's rows, and the count beside each facet.
import ./facets { Facet, Filter }
import ./marking { Answer }
import ./slips { Slip }

pub data Listing { answers: List<Answer>, filter: Filter }

pub fn Listing.rows(self) -> List<Answer> {
  claim every answer in @answers {
    result.has(answer) == every facet in @filter.chosen { facet.matches(answer) }
  }

  // No row lacks something that she asked for.
  claim every row in result {
    every facet in @filter.chosen { facet.matches(row) }
  }

  // No row is made up or listed twice, so the table is as long as its count says.
  claim every row in result { @answers.has(row) }
  claim result.size == @answers.count(answer => @filter.admits(answer))

  @answers.filter(answer => @filter.admits(answer))
}

// This can't just count the rows that have the facet, since choosing it may let go of a rival.
pub fn Listing.count(self, facet: Facet) -> Int {
  claim result == Listing { ..self, filter: @filter.choosing(facet) }.rows().size

  // A facet that's already chosen shows the present size of the table.
  claim if @filter.chosen.has(facet) { result == @rows().size }

  narrowed = @filter.choosing(facet)
  @answers.count(answer => narrowed.admits(answer))
}

// Of the senior team's rows, the number in which a slip cost a point, and in which it didn't.
pub data SlipTotals { costly: Int, let_through: Int }

pub fn slip_totals(rows: [Answer], slip: Slip) -> SlipTotals {
  spec samples = rows.filter(row => not row.is_mine())
  claim result.costly == samples.count(row => row.lost_point_to(slip))
  claim result.costly + result.let_through == samples.count(row => row.has_slip(slip))

  with_slip = rows.filter(row => not row.is_mine() and row.has_slip(slip))
  costly = with_slip.count(row => row.lost_point_to(slip))
  SlipTotals { costly, let_through: with_slip.size - costly }
}
