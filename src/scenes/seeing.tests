// What a team sees on its way, and who else hears of it.
import json
import server/scenarios { Reply }
import ./helpers/bodies { time_json }
import ./helpers/observer
import ./helpers/party { Party, noon_call_too, usual_start }
import ./helpers/server { with_server }

// It's the evening call. Red is home, and came down past Blue and its load between 15:00 and 16:00.
fn walk_past_camp_1(red_listens_at: [Int]) -> Party {
  party = usual_start()
  for (leader, what, body) in [
    (party.red(), "pack", `{"food":1,"fuel":1}`),
    (party.blue(), "pack", `{"food":4,"fuel":5}`),
    (party.blue(), "plan", `{"drop":{"food":4,"fuel":5}}`),
  ] {
    party.set(leader, what, body)
  }

  party.listen_at(party.red(), red_listens_at)
  party.order("Red", :camp_2, 1, 15)
  party.order("Blue", :camp_1)
  party.next_call()
  party
}

fn expect_blue_and_camp_1(situation: Reply, as_of: Int, position: Str, food: Int, fuel: Int) {
  expect situation.text_at("teams.1.position") == position
  expect ["food", "fuel"].map(it => situation.int_at("camps.1.stock.{it}")) == [food, fuel]
  expect ["teams", "camps"].all(it => situation.json_at("{it}.1.as_of") == time_json(1, as_of))
}

test "a team that goes down through a camp sees what's there, and is seen" with scenarios {
  with_server(() => {
    party = walk_past_camp_1([6, 18])
    for player in [party.red(), party.base] {
      expect_blue_and_camp_1(party.seen_by(player), 16, "camp 1", 4, 5)
    }

    blue = party.seen_by(party.blue())
    expect blue.text_at("teams.0.position") == "5674 m, above base camp"
    expect blue.json_at("teams.0.as_of") == time_json(1, 16)
    expect party.story(party.red()).filter(it => it.contains("Reached camp 1."))
      == ["1 11:00 Reached camp 1."]

    for player in json.decode<observer.Report>(party.final_report().body).calls[1].players[..2] {
      for about in ["Blue's position", "Blue's pack", "stock at camp 1"] {
        expect player.beliefs.any(it => it.about == about and it.was_right)
      }
    }
  })
}

test "what a team saw on its way reaches base camp only by a call" with scenarios {
  with_server(() => {
    party = walk_past_camp_1([6])
    expect_blue_and_camp_1(party.seen_by(party.red()), 16, "camp 1", 4, 5)
    expect_blue_and_camp_1(party.seen_by(party.base), 6, "base camp", 0, 0)
  })
}

test "teams that cross between camps don't see each other" with scenarios {
  with_server(() => {
    party = usual_start(noon_call_too)
    party.order("Red", :camp_1, 1, 12)
    party.listen_at(party.red(), [6])
    party.next_call()
    party.order("Blue", :camp_1)
    party.listen_at(party.blue(), [6])
    party.next_call()

    expect party.story(party.red()).has("1 14:00 Reached base camp.")
    expect party.story(party.blue()).has("1 18:00 Reached camp 1.")
    for (leader, other) in [(party.red(), 1), (party.blue(), 0)] {
      shown = party.seen_by(leader)
      expect shown.text_at("teams.{other}.position") == "base camp"
      expect shown.json_at("teams.{other}.as_of") == time_json(1, 6)
    }
  })
}
