// The council's current goal, and the news of festivals.
import icons { Icon }
import ../money { dollars }
import ../rules/goals { Goal }
import ../rules/season
import ../session

// A festival is announced this many days ahead.
const days_of_notice = 2

pub view GoalCard() {
  <section class="goal" aria-label="Goal">
    if session.current.goal() is some(goal) {
      <Progress goal={goal}/>
    } else {
      <h2>"You’ve met every goal"</h2>
      <p>"Now see how much the airline can be worth."</p>
    }
    <News/>
  </section>
}

view Progress(goal: Goal) {
  // Feeders are counted from the report's roles, so that a drag doesn't judge them at each move.
  live done = if goal == :feeder {
    session.judged_forecast.roles.feeder_flights()
  } else {
    goal.progress(session.forecast)
  }

  <small>"Goal {Int(goal) + 1} of {Goal.all.size} · {dollars(goal.grant)} grant"</small>
  <h2>{goal.title}</h2>
  <p>{goals.hint(goal)}</p>
  <p class="progress" class.gain={@done >= goal.target}>
    <span class="bar" style.--filled="{@done * 100 / goal.target}%"></span>
    if @done >= goal.target {
      "On course. Fly the day!"
    } else {
      "Forecast: {@done} of {goal.target}"
    }
  </p>
}

view News() {
  live today = session.current.today()
  live festival = season.next_festival(session.current.seed, @today)

  if @festival.first_day - @today <= days_of_notice {
    <p class="news">
      <Icon name={icons.party_popper}/>
      "{@festival.city.title}’s festival doubles its travelers on days {@festival.first_day} and {@festival.last_day}."
    </p>
  }
}
