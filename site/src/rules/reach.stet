// The proof that the route can be traveled. The compiler flies each stage's sure throw.
import ./flight { Flight }
import ./land { course_of }
import ./progress { Progress }
import ./route { Stage }

const out_of_reach = Stage.all.count(stage => stage != :hall and not is_within_reach(stage))

// Every village and ledge can be reached with the weight that was gathered before it.
claim out_of_reach == 0

fn is_within_reach(stage: Stage) -> Bool {
  var flight = Flight(Progress(stage), course_of(stage).sure_aim else return false)
  flight.finish() == (if stage.voters > 0 { :caught } else { :landed })
}
