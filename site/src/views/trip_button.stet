// A control for time that stands among the views. Code that knows the viewpoint may not call for a
// trip, so this runs none. It's a submit button of a form in TimeControls, to which the browser
// hands the trip when she presses it.
import json
import ../rules/trips { Trip }

pub view TripButton(trip: Trip, children: view(), ...button) {
  <button type="submit" form="trips" value={json.encode(trip)} ...>children()</button>
}
