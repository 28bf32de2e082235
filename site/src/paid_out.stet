// The length in "Paid out", on the open cover's card. Every jet from that cover goes by it, on
// whichever card it's recorded, so the "Met nothing" button and its refusals are here too.
import ./answer
import ./guarded_button { GuardedButton }
import ./jets
import ./job
import ./reach { Hose }

// The cards that have a "Met nothing": the green one, and the open cover's own.
pub type Card = next_step | cover

// The field follows the hose until it's typed in. It keeps its text after a jet, so that a second
// Enter finds nothing more to rule out.
var draft: Text? = none
var refused_on: Card? = none

// The field has recorded a jet since it was last typed in, so Ctrl+Z there goes to the reports.
pub var has_recorded = false

// This leaves `has_recorded` alone. Opening another card isn't typing, so Ctrl+Z in its "Paid out"
// still undoes the jet.
task forget_the_length {
  restart on job.chosen

  @draft = none
  @refused_on = none
}

pub live shown = @draft else "{job.hose}"
live length = jets.read_length(@shown, job.hose)

// Why a jet from the open card's cover would be refused. If no suspect is in the hose's reach,
// there's no button to press.
live refusal: Text? = match (answer.chosen_reach?.away(), @length) {
  (some(_), none) => "Give a length from 1 to {job.hose} m, which is all of the hose."
  (some(away), some(metres)) if metres <= away =>
    "A {metres} m jet reaches no suspect metre. The nearest is {away} m away."
  else => none
}

pub live is_refused = @refused_on is not none and @refusal is not none

pub fn take_typed(typed: Str) {
  @draft = typed
  @has_recorded = false
}

fn is_open(cover: Size) -> Bool { job.chosen?.point == cover }

// A cover whose card isn't open is jetted with the whole hose.
pub fn length_from(cover: Size) -> Hose? {
  if is_open(cover) { @length } else { job.hose }
}

pub fn record_jet(cover: Size, pressed: Card) {
  if is_open(cover) {
    @refused_on = if @refusal is none { none } else { pressed }
    if @is_refused { return }
    @has_recorded = true
  }

  if length_from(cover) is some(metres) { job.record_jet(answer.suspects, cover, metres) }
}

// It's the same on both cards, apart from what each adds to it and gives its reason for.
pub view MetNothing(cover: Size, card: Card, ...button) {
  <GuardedButton ... class="flow-button" data-flow="jetted" on.press={record_jet(cover, card)}>
    "Met nothing"
  </GuardedButton>
}

// The reason goes by the button that was pressed.
pub view Refusal(cover: Size, card: Card) {
  if is_open(cover) and @refused_on == card and @refusal is some(reason) {
    <small class="danger" role="alert">{reason}</small>
  }
}
