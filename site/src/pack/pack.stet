// The sample pack. It's read when the page is built, so a mistake in a file stops the build.
import ../rules/marking { Answer, Question }
import ../rules/sample_pack { Pack }
import ./reading { read_pack }

const heating_water: Str = embed "1-heating-water.txt"
const terminal_velocity: Str = embed "2-terminal-velocity.txt"
const charge_flow: Str = embed "3-charge-flow.txt"
const gas_pressure: Str = embed "4-gas-pressure.txt"
const roller_coaster: Str = embed "5-roller-coaster.txt"
const half_life: Str = embed "6-half-life.txt"

pub const contents: Pack = read_pack([
  heating_water,
  terminal_velocity,
  charge_flow,
  gas_pressure,
  roller_coaster,
  half_life,
])

pub const questions: List<Question> = contents.questions
pub const answers: List<Answer> = contents.answers

pub fn question(number: Int) -> read Question {
  questions.first_where(question => question.number == number) else panic("no such question")
}
