// Follows one card through its day, and explains each guess.
import icons { Icon }
import ../badges { LineBadge }
import ../dashboard
import ../following
import ../rules/day { Ride }
import ../rules/tally { Outcome }
import ../rules/taps { clock_time }
import ../source
import ../story { explain }

pub view Cards() {
  <div class="outcomes">
    <Outcomes title="Inferred" is_inferred={true}/>
    <Outcomes title="Unknown" is_inferred={false}/>
  </div>
  if following.focused is some(focused) {
    <section class="diary">
      <Pager card={focused.tap.card}/>
      <ol>
        for i, ride in following.rides key i row_height 58 {
          <RideStory ride={ride} is_focused={ride == focused}/>
        }
      </ol>
    </section>
  } else {
    <p class="note">"Nobody boarded, so there's no card to follow."</p>
  }
}

view Outcomes(title: Str, is_inferred: Bool) {
  <section>
    <h3>
      <i class="swatch" class.inferred={is_inferred} class.unknown={not is_inferred}></i>{title}
    </h3>
    for outcome in Outcome.all if outcome.is_inferred == is_inferred {
      count = tally.count_of(outcome, dashboard.selected_rides)
      <button
        class="plain outcome"
        disabled={count == 0}
        aria-pressed={count > 0 and outcome == following.outcome}
        on.click={following.look_for(outcome)}
      >
        <span>{outcome.label}</span>
        <b>{count.with_commas()}</b>
      </button>
    }
    if is_inferred {
      <p class="note">"Choose a row to see the cards behind it."</p>
    }
  </section>
}

view Pager(card: Str) {
  live is_alone = following.alike.all(ride => ride.tap.card == card)

  <header>
    <h3>
      "Card {card} "
      if following.position is some(at) {
        <small>
          "{(at + 1).with_commas()} of {following.alike.size.with_commas()} with such a ride"
        </small>
      }
    </h3>
    <button
      class="icon small"
      aria-label="Previous card"
      disabled={@is_alone}
      on.click={following.step(-1)}
    >
      <Icon name={icons.chevron_left}/>
    </button>
    <button
      class="icon small"
      aria-label="Next card"
      disabled={@is_alone}
      on.click={following.step(1)}
    >
      <Icon name={icons.chevron_right}/>
    </button>
  </header>
}

view RideStory(ride: Ride, is_focused: Bool) {
  <li class="line-{ride.tap.route.line.name}">
    <button class="plain ride" aria-pressed={is_focused} on.click={following.focus(ride)}>
      <span class="ends">
        <time>{clock_time(ride.tap.minute)}</time>
        <LineBadge line={ride.tap.route.line}/>
        "{ride.tap.stop().label} → "
        if ride.exit_stop() is some(exit) {
          {exit.label}
        } else {
          <span class="lost">"unknown"</span>
        }
      </span>
      <span class="why note">{explain(ride)}</span>
      if source.true_exit(ride.tap) is some(truth) and truth != ride.exit_stop() {
        <span class="truth note">"This made-up rider really got off at {truth.label}."</span>
      }
    </button>
  </li>
}
