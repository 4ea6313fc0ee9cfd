// The reasons to doubt the shift of a pair that was joined. A doubt never changes that shift.
import ./alignment { Alignment, ranges_meet }
import ./method { Method }
import ./sweep { Sweep }

// A pair gets the first of these that applies.
pub type Doubt =
  | ambiguous            // It has a rival.
  | search_cut_short     // The search couldn't rule out both a rival and a better shift.
  | same_readings        // One file may have been uploaded at both temperatures.
  | wrong_direction      // The warmer sweep isn't shifted below the colder.
  | other_modulus_apart  // The ranges of the modulus that's carried along don't meet.

// Returns the first reason to doubt a pair, given what `align(colder, warmer, how)` found.
pub fn first_reason(colder: Sweep, warmer: Sweep, how: Method, found: Alignment) -> Doubt? {
  claim {
    is_settled = found.is_best_certain and found.rival is :ruled_out
    is_plausible = is_settled and colder.points != warmer.points and found.log_shift < 0
    other_meets = (if how.fit is some(:storage) { ranges_meet(colder, warmer, :loss, how) })
      and if how.fit is some(:loss) { ranges_meet(colder, warmer, :storage, how) }
    match result {
      some(:ambiguous) => found.rival is :found
      some(:search_cut_short) => found.rival is not :found and not is_settled
      some(:same_readings) => is_settled and colder.points == warmer.points
      some(:wrong_direction) =>
        is_settled and colder.points != warmer.points and found.log_shift >= 0
      some(:other_modulus_apart) => is_plausible and not other_meets
      none => is_plausible and other_meets
    }
  }

  // A pair is only joined if the fitted modulus meets, so with no doubt both of them do.
  claim if result is none
      and how.fit is some(:storage | :loss)
      and alignment.have_common_modulus(colder, warmer, how) {
    both_moduli_meet(colder, warmer, how)
  }

  if found.rival is :found { return :ambiguous }
  if found.rival is :cut_short or not found.is_best_certain { return :search_cut_short }
  if colder.points == warmer.points { return :same_readings }
  if found.log_shift >= 0 { return :wrong_direction }
  if how.carried() is some(other) and alignment.are_apart(colder, warmer, other, how) {
    return :other_modulus_apart
  }

  none
}

// Whether these two are joined, with this doubt or with none.
pub spec fn is_joined_with(colder: Sweep, warmer: Sweep, how: Method, reason: Doubt?) -> Bool {
  alignment.align(colder, warmer, how) returns found
    and first_reason(colder, warmer, how, found) == reason
}

pub spec fn both_moduli_meet(a: Sweep, b: Sweep, how: Method) -> Bool {
  opaque
  ranges_meet(a, b, :storage, how) and ranges_meet(a, b, :loss, how)
}
