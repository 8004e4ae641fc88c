// A landowner's own spots, survey by survey. Nobody who is disabled can sign in, so this goes by
// their answers alone.
import messages
import time { Date }
import ../../share/own_spot { OwnSpot }
import ../../share/period { Period }
import ../../share/permission { standing_ignoring_account }
import ../../share/sensor { due_ignoring_account }
import ../../src/land { PastSensor, Request }
import ./answer_form { AnswerButtons }
import ./shell { Shell }
import ./standing { Mark }
import ./words

table Say                              | text: Literal? {
  title                                | `My land`
  privacy                              | `Only you and the researchers see your answers, and you can change them at any time.`
  no_land                              | `Nobody has asked about your land yet. If you were expecting a request, check that the researchers have the email address that you signed in with.`
  proposed(dates: Text, days: Int)     | `Proposed for {dates} ({days, plural, one {# day} other {# days}})`
  over                                 | `The dates have passed`
  to_answer(count: Int)                | `{count, plural, =0 {All answered. Thank you!} one {# spot to answer} other {# spots to answer}}`
  contact(who: Text)                   | `Questions? {who}`
  unanswered                           | `Waiting for your answer.`
  refused                              | `You refused this spot.`
  allowed(dates: Text)                 | `You allowed {dates}.`
  other_dates(dates: Text)             | `You allowed {dates}. That doesn't cover the whole survey, so this spot won't be used unless the dates change.`
  other_dates_laid(dates: Text)        | `You allowed {dates}. That doesn't cover the whole survey.`
  stays_until(date: Text)              | `The sensor may stay until {date}.`
  due_now                              | `The sensor is due to be collected now.`
  sensor(date: Text)                   | `A sensor has been here since {date}.`
  sensor_on(date: Text)                | `A sensor was here on {date}, and has been collected.`
  sensor_from(first: Text, last: Text) | `A sensor was here from {first} to {last}, and has been collected.`
  all_at_once(count: Int)              | `The same answer for all {count} that are waiting:`
}

Say is translated

view LandScreen() at "/land" in Shell {
  live own = await Server.land.mine()

  <title>{say(:title)}</title>
  <header class="reading"><hgroup><h1>{say(:title)}</h1><p>{say(:privacy)}</p></hgroup></header>
  if @own.requests.is_empty() { <p class="empty">{say(:no_land)}</p> }
  for request in @own.requests { <RequestCard request={request} today={@own.today}/> }
}

view RequestCard(request: Request, today: Date) {
  live waiting = request.spots.filter(spot => spot.answer is none)
  live past_by_spot = request.past_sensors.group_by(it => it.spot_id)

  <div class="card stack request">
    <div class="row heading">
      <hgroup>
        <h2>{request.name}</h2>
        <p>{say(:proposed(words.dates(request.period), request.period.day_count()))}</p>
      </hgroup>
      if request.period.is_over(today) {
        <span class="badge">{say(:over)}</span>
      } else {
        <span
          class="badge"
          class.success={@waiting.is_empty()}
          class.warning={not @waiting.is_empty()}
        >
          {say(:to_answer(@waiting.size))}
        </span>
      }
    </div>
    if not request.purpose.is_blank() { <p class="typed">{request.purpose}</p> }
    if not request.contact.is_blank() { <p class="muted">{say(:contact(request.contact))}</p> }
    <ul>
      for spot in request.spots {
        <SpotRow
          spot={spot}
          request={request}
          past={@past_by_spot.get(spot.id) else []}
          today={today}
        />
      }
    </ul>
    if @waiting.size > 1 {
      <footer class="row">
        <p>{say(:all_at_once(@waiting.size))}</p>
        <AnswerButtons spots={@waiting} request={request}/>
      </footer>
    }
  </div>
}

view SpotRow(spot: OwnSpot, request: Request, past: List<PastSensor>, today: Date) {
  live buried_since = request.sensors.first_where(it => it.spot_id == spot.id)?.since

  <li>
    <Mark standing={standing_ignoring_account(spot.answer, request.period).if_enabled()}/>
    <div class="about">
      <h3>{spot.place}</h3>
      <small class="muted">{words.position(spot.distance, request.start_name)}</small>
      <p class="answer">
        {describe_answer(spot, @buried_since is not none, request.period, today)}
      </p>
      if spot.answer is some(answer) and not answer.note.is_blank() {
        <q class="typed muted">{answer.note}</q>
      }
      if @buried_since is some(since) {
        <p class="sensor"><b>{say(:sensor(words.date(since)))}</b></p>
      }
      for i, sensor in past key i { <p class="past-sensor">{describe_past(sensor)}</p> }
    </div>
    <AnswerButtons spots={[spot]} request={request}/>
  </li>
}

fn describe_past(sensor: PastSensor) -> Text {
  last = words.date(sensor.collected)
  if sensor.laid == sensor.collected { return say(:sensor_on(last)) }
  say(:sensor_from(words.first_date(sensor.laid, sensor.collected), last))
}

fn describe_answer(spot: OwnSpot, has_sensor: Bool, period: Period, today: Date) -> Text {
  match standing_ignoring_account(spot.answer, period) {
    :unanswered => say(:unanswered)
    :refused => say(:refused)
    :usable => say(:allowed(words.allowed_dates(spot.answer)))
    :other_dates if has_sensor => {
      stay = match due_ignoring_account(spot.answer, period, today) {
        :by(last) => say(:stays_until(words.date(last)))
        :now(_) => say(:due_now)
      }

      "{say(:other_dates_laid(words.allowed_dates(spot.answer)))} {stay}"
    }
    :other_dates => say(:other_dates(words.allowed_dates(spot.answer)))
  }
}
