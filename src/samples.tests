// The survey that most tests share.
import calls { ExportCall, Seen }
import test_tabs { BrowserTab }
import server/scenarios { TestClient }
import ../share/own_spot { OwnSpot }
import ../share/period { days }
import ../share/permission { Decision }
import ../share/spot { LineSpot, Place }
import ../share/survey { Distance, Note, Survey, Terms }
import ./account { email_of, joined, signed_in }
import ./land { Reply }
import ./spots { SpotDetails }
import ./surveys

pub fn valley() -> Survey {
  Survey {
    name: "Aconcagua crossing",
    start_name: "Cerro Orolonco",
    end_name: "Cuesta de Chacabuco",
    length: 3_000,
    gap_limit: 500,
    period: days("04-05", "04-18"),
    purpose: "Each sensor is the size of a jam jar, and only listens. We come on foot to bury it, and again to take it away.",
    contact: "Inés Araya, +56 9 5550 0142",
  }
}

pub fn spot_of(owner: Str, distance: Distance, place: Place = "A field") -> SpotDetails {
  SpotDetails { distance, place, owner_email: email_of(owner), owner_name: owner }
}

// Returns the survey's id.
pub fn add_valley(researcher: TestClient, listed: [SpotDetails]) -> Text {
  id = researcher.send(Server.surveys.add(valley()))
  for details in listed { _ = researcher.send(Server.spots.add(id, details)) }
  id
}

pub fn spots_in(researcher: TestClient, survey_id: Str) -> List<LineSpot> {
  researcher.send(Server.surveys.line(survey_id)).spots
}

pub fn all_april() -> Decision { :allow([days("04-01", "04-30")]) }

pub fn own_spots(owner: TestClient) -> List<OwnSpot> {
  owner.send(Server.land.mine()).requests.flat_map(request => request.spots)
}

// The call with which an owner answers for their spots at these distances.
pub fn answering(
  owner: TestClient,
  distances: [Int],
  decision: Decision,
  note: Note = "",
) -> ExportCall<()> {
  chosen = own_spots(owner).filter(spot => distances.has(spot.distance))
  shown =
    owner.send(Server.land.mine()).requests.first_where(it => it.spots.has(chosen[0])) else never
  terms = Terms { start_name: shown.start_name, purpose: shown.purpose }
  Server.land.answer(Seen.of(chosen), Seen.of(terms), Reply { decision, note })
}

// A survey that's half answered. For April 5 to 18, with gaps of up to 500 m, it stands like this:
//
//     usable       150 550                     1700           2400
//     unanswered           700 950 1200 1400                       2750
//     refused                                       1950
//     other dates                                        2150
pub fn add_busy_valley(researcher: TestClient) -> Text {
  (rosa, luis, pedro, elena) = (joined("Rosa"), joined("Luis"), joined("Pedro"), joined("Elena"))
  _ = joined("Hugo")
  id = add_valley(researcher, [
    spot_of("Rosa", 150, "Goat pasture above the chapel"),
    spot_of("Rosa", 550, "Walnut grove, by the canal"),
    spot_of("Hugo", 700, "Behind the packing shed"),
    spot_of("Hugo", 950, "Peach orchard, last row"),
    spot_of("Marta", 1_200, "Old threshing floor"),
    spot_of("Marta", 1_400, "North bank of the river"),
    spot_of("Luis", 1_700, "Vineyard pump house"),
    spot_of("Pedro", 1_950, "Alfalfa field"),
    spot_of("Elena", 2_150, "Beside the beehives"),
    spot_of("Luis", 2_400, "Quarry track"),
    spot_of("Hugo", 2_750, "Foot of the hill"),
  ])

  rosa.send(answering(rosa, [150, 550], all_april(), "Please shut the gate behind you."))
  luis.send(answering(luis, [1_700, 2_400], :allow([days("03-20", "04-25")])))
  pedro.send(answering(pedro, [1_950], :refuse))
  elena.send(answering(elena, [2_150], :allow([days("04-12", "05-10")])))
  id
}

pub fn open_busy_valley() -> BrowserTab {
  admin = signed_in("admin")
  admin.open_tab("/surveys/{add_busy_valley(admin)}")
}
