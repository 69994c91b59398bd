import ./canyon { Point }
import ./helpers { dive_after }

fn say(draft: Str, after: Str = "") -> Text { about(dive_after(after), :qwerty, draft) }

expect say("") == "The krill is 336 m away. Favor your right hand."
expect say("island") == "ISLAND ends 128 m from the krill."
expect say("clockwise") == "CLOCKWISE catches the krill!"
expect say("moonl") == "Keep going: MOONLIT, MOONLIGHT…"
expect say("moonl", after: "moonlit") == "Keep going: MOONLIGHT…"
expect say("fjfj") == "The octopus doesn't know FJFJ. Try another word."
expect say("moon", after: "moon") == "You've already used MOON in this dive."

fn way_down(heading: Int) -> Text {
  directions(Pose { ..swim.start, heading }, Food { prey: :isopod, at: Point { x: 0, y: 90 } })
}

expect way_down(350) == "The isopod is 90 m ahead. Alternate your hands."
expect way_down(90) == "The isopod is 90 m away. Favor your left hand."
expect way_down(270) == "The isopod is 90 m away. Favor your right hand."
expect way_down(170) == "The isopod is 90 m behind. Spin with your left hand."
expect way_down(190) == "The isopod is 90 m behind. Spin with your right hand."
