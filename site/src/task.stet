// How the crew's tasks are worded.
import messages
import ../../share/laying { Task }
import ../../share/sensor { Obstacle }
import ./words

table Say                | text: Literal? {
  lay                    | `Lay`
  spare                  | `Spare`
  collect_by(date: Text) | `Collect by {date}`
  collect_now            | `Collect now`
  refused                | `The spot is refused.`
  owner_disabled         | `The owner's account is disabled.`
  unanswered             | `The spot is unanswered.`
  not_started            | `The survey hasn't started.`
  over                   | `The survey is over.`
  not_today              | `The owner hasn't allowed today.`
  not_whole_period       | `The owner hasn't allowed every day of the survey.`
}

Say is translated

fn label(task: Task) -> Text {
  match task {
    :collect(_, :now(_)) => say(:collect_now)
    :collect(_, :by(last)) => say(:collect_by(words.date(last)))
    :lay => say(:lay)
    :spare => say(:spare)
  }
}

pub fn reason(obstacle: Obstacle) -> Text {
  match obstacle {
    :refused => say(:refused)
    :owner_disabled => say(:owner_disabled)
    :unanswered => say(:unanswered)
    :not_started => say(:not_started)
    :over => say(:over)
    :not_today => say(:not_today)
    :not_whole_period => say(:not_whole_period)
  }
}

pub fn describe(task: Task) -> Text {
  if task is :collect(_, :now(obstacle)) {
    "{label(task)}. {reason(obstacle)}"
  } else {
    label(task)
  }
}

pub view TaskLabel(task: Task) {
  <span>
    <span
      class="badge"
      class.danger={task.is_urgent()}
      class.success={task is :collect(_, :by(_))}
      class.primary={task is :lay}
    >
      {label(task)}
    </span>
    if task is :collect(_, :now(obstacle)) { " " <small>{reason(obstacle)}</small> }
  </span>
}
