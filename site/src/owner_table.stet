// The owners along a line, and who still has to answer.
import fields
import messages
import extra/data_table { DataTable, actions_column, column }
import widgets/relative_time { RelativeTime }
import widgets/toasts
import ../../share/plan { Plan }
import ../../share/spot { LineSpot }
import ../../share/survey { Distance }
import ../../src/owners { Owner }
import ./identity { Identity }
import ./words

table Say              | text: Literal? {
  owners               | `Owners`
  no_owners            | `Owners are listed here once they have a spot.`
  owner                | `Owner`
  spots                | `Spots`
  unanswered           | `Unanswered`
  flagged              | `Ask next`
  asked                | `Last emailed`
  undelivered          | `Email not delivered`
  email                | `Send email`
  email_to(name: Text) | `Send email to {name}`
  sent(name: Text)     | `An email is on its way to {name}.`
}

Say is translated

data Row { owner: Owner, spots: Int, unanswered: Int, flagged: Int }

Row is fields.Fields

fn Row.new(owner: Owner, spots: [LineSpot], to_ask: Set<Distance>) -> Row {
  own = spots.filter(spot => spot.owner_id == owner.id)
  Row {
    owner,
    spots: own.size,
    unanswered: own.count(spot => spot.answer is none and not spot.is_owner_disabled),
    flagged: own.count(spot => to_ask.has(spot.distance)),
  }
}

pub view OwnerTable(survey_id: Text, listed: List<Owner>, spots: List<LineSpot>, plan: Plan) {
  live columns = [
    column("owner.name", say(:owner), also_shows: ["owner.email"]),
    column("spots", say(:spots)),
    column("unanswered", say(:unanswered)),
    column("flagged", say(:flagged)),
    column("owner.asked_at", say(:asked)),
    actions_column(say(:email), width: 150),
  ]
  live to_ask = Set.of(plan.to_ask())
  live rows = listed.map(owner => Row(owner, spots, @to_ask))
  live table = data_table.table(@rows, row => row.owner.id, @columns, default_sort: "-flagged")

  <DataTable table={@table} label={say(:owners)} empty={say(:no_owners)}>
    view cell(row, field) {
      match field {
        "owner.name" => {
          <Identity
            name={row.owner.name}
            email={row.owner.email}
            is_invited={row.owner.is_invited}
            is_disabled={row.owner.is_disabled}
          />
          if row.owner.is_undelivered {
            <div><span class="badge danger">{say(:undelivered)}</span></div>
          }
        }
        "owner.asked_at" => if row.owner.asked_at is some(at) {
          // RelativeTime's own title is in the browser's style of date, and can't be replaced.
          <span title={words.date_time(at)}>
            <RelativeTime at={at} is_past={true} style.pointer-events="none"/>
          </span>
        }
        "actions" => if row.owner.may_ask { <AskButton survey_id={survey_id} owner={row.owner}/> }
        else => "{@table.cell_text(row, field)}"
      }
    }
  </DataTable>
}

view AskButton(survey_id: Text, owner: Owner) {
  <button
    class="small"
    aria-label={say(:email_to(owner.name))}
    on.click={
      await Server.owners.ask(survey_id, owner.id)
      toasts.show(say(:sent(owner.name)), kind: :success)
    }
  >
    {say(:email)}
  </button>
}
