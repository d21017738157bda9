// Keeps the quietest subset of sensors in one category.
import ./fraction { Fraction }

// A subset that's accurate enough.
pub data Candidate { sensors: List<Size>, noise_gain: Fraction }

pub type Category = overall | of_size(Size) | without(sensor: Size)

fn Category.admits(self, candidate: Candidate) -> Bool {
  match self {
    :overall => true
    :of_size(size) => candidate.sensors.size == size
    :without(sensor) => not candidate.sensors.has(sensor)
  }
}

// A tie goes to fewer sensors, and then to those that were listed first, so the winner doesn't
// depend on the order of the search.
fn Candidate.beats(self, other: Candidate) -> Bool {
  versus = @noise_gain.compare(other.noise_gain)
  if versus != 0 { return versus < 0 }
  if @sensors.size != other.sensors.size { return @sensors.size < other.sensors.size }
  @sensors < other.sensors
}

pub type Contest { pub readonly category: Category, pub readonly winner: Candidate? = none }

pub fn Contest.new(category: Category) -> Contest { Contest { category } }

pub fn Contest.enter(edit self, candidate: Candidate) {
  if not @category.admits(candidate) { return }
  if @winner is some(winner) and not candidate.beats(winner) { return }
  @winner = candidate
}

pub fn Contest.merge(edit self, other: Contest) {
  require other.category == @category

  if other.winner is some(winner) { @enter(winner) }
}
