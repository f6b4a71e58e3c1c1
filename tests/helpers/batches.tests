import ../../model/batch { Batch, Click, Legend }
import ../../model/intake { Intake }

// Returns the batch of clicks that are added `piece` at a time.
pub fn of_clicks(clicks: [Click], piece: Int = Int.max_value()) -> (Batch, Legend) {
  var gathered = Intake(), made: (Batch, Legend)? = none
  for chunk in clicks.chunks(piece) { gathered.add(chunk) }
  gathered.drain((batched, legend) => { made = (batched, legend) })
  made else panic("an intake lends its batch")
}
