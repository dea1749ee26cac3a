// The address, which names the dream or the week, and the numbers that are drawn for new ones.
import router
import ./entry { Title }
import ./week { WeekNumber }

const dream_count = 99_999

pub fn first_title() -> Title { title_in_address() else :dream(random_number()) }

// The address always names the week or the dream, and not both, so that it can be shared, and Back
// returns to the last one. `on.change` hears when it names something other than what's shown.
pub helper follow(shown: Title, on.change: Title) {
  task keep_in_step {
    restart on title_in_address(), router.query("dream")

    named = title_in_address() else return router.replace(address_of(shown))
    if named != shown { on.change(named) }
    if named is :week(_) and router.query("dream") is not none { router.replace(address_of(named)) }
  }
}

pub fn go_to(title: Title) {
  if title != title_in_address() { router.push(address_of(title)) }
}

fn title_in_address() -> Title? {
  if number_in_address("week") is some(number) and WeekNumber.of(number) is some(week) {
    return :week(week)
  }

  :dream(try number_in_address("dream"))
}

fn number_in_address(name: Str) -> Int? { (try router.query(name)).to_int() }

fn address_of(title: Title) -> Href {
  match title {
    :week(number) => "?week={number}"
    :dream(number) => "?dream={number}"
  }
}

pub fn random_number() -> Int { 1 + Random.below(dream_count) }

pub fn number_besides(taken: Int) -> Int {
  claim result != taken and 1 <= result <= dream_count

  loop {
    number = random_number()
    if number != taken { return number }
  }
}
