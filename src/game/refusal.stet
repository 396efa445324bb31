// The ways in which the game's rules can refuse a move, and what the player is told.
import error
import ./supplies

pub type Refusal =
  | not_in_camp
  | too_heavy
  | not_in_stock
  | out_of_contact
  | not_a_call
  | bad_turn_around
  | return_above_goal
  | too_many_waiting

pub fn Refusal.error(self) -> error.Error {
  match self {
    :not_in_camp => error.conflict("A team can only pack at a camp.", code: "not_in_camp")
    :too_heavy =>
      error.bad_request("A team carries at most {supplies.max_load_kg} kg.", code: "too_heavy")
    :not_in_stock => error.conflict("This camp doesn't have that much.", code: "not_in_stock")
    :out_of_contact => error.conflict(
      "A fallback can only be changed while base camp can hear you.",
      code: "out_of_contact",
    )
    :not_a_call => error.bad_request("There's no call at that hour.", code: "not_a_call")
    :bad_turn_around => error.bad_request(
      "The turn-around time has to be after this call, and no later than the last.",
      code: "bad_turn_around",
    )
    :return_above_goal =>
      error.bad_request("A team can't return to a camp above its goal.", code: "return_above_goal")
    :too_many_waiting => error.conflict(
      "Too many of your messages are waiting to get through.",
      code: "too_many_waiting",
    )
  }
}
