// The facets that a paper offers, and how a set of them is written in the address.
import ./facets { Facet, Filter }
import ./marking { Question }
import ./slips { Slip }

pub fn top_mark(questions: [Question]) -> Int {
  questions.map(question => question.points.size).max() else 0
}

pub fn all_facets(questions: [Question]) -> List<Facet> {
  var facets = Slip.all.map(slip => Facet.slip(slip))
  for mark in 0..=top_mark(questions) { facets.push(:mark(mark)) }
  facets.extend([:marked_by(false), :marked_by(true), :out_of_step])
  for question in questions {
    facets.push(:question(question.number))
    for index in 0..question.points.size {
      facets.push(:point(question.number, index, true))
      facets.push(:point(question.number, index, false))
    }
  }

  facets
}

pub fn write_facets(facets: [Facet]) -> Text { facets.map(token).join(".") }

// An address can be edited by hand, so unknown facets are dropped, and the last of two rivals wins.
pub fn read_facets(text: Str, questions: [Question]) -> Filter {
  offered = all_facets(questions)
  var filter = Filter()
  for word in text.split('.') {
    if offered.first_where(facet => token(facet) == word) is some(found) {
      filter = filter.choosing(found)
    }
  }

  filter
}

pub fn token(facet: Facet) -> Text {
  match facet {
    :question(number) => "q{number}"
    :point(number, index, true) => "q{number}-mp{index + 1}-given"
    :point(number, index, false) => "q{number}-mp{index + 1}-withheld"
    :slip(slip) => slip.name
    :mark(mark) => "mark-{mark}"
    :marked_by(false) => "senior-team"
    :marked_by(true) => "me"
    :out_of_step => "out-of-step"
  }
}
