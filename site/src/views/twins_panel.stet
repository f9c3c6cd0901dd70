import ../state/hunt
import ../state/trip
import ./chooser { Chooser }
import ./trip_panel { TripPanel }
import ./twin_list { TwinList }
import ./welcome { Suggestions }

pub view TwinsPanel() {
  if trip.current is some(current) { <TripPanel current={current}/> } else { <Chooser/> }
  if hunt.roster is some(roster) { <TwinList roster={roster}/> }
  if hunt.chosen is none { <Suggestions/> }
}
