// Every call fails with the same type, so that a C program has just one list of cases to handle.
// A case's position is its value in C, so add new ones at the end.

// Why a call was refused. A call that's refused changes nothing.
pub type Refusal =
  | bad_loss_limit  // The setup's loss limit isn't from 1 to 100.
  | bad_range       // The setup's range is under 100 mm, or longer than any cord.
  | out_of_range    // A reading's time or length is negative, or over its maximum.
  | out_of_order    // A reading's time isn't later than that of the last good one.
  | too_fast        // No bar could have moved so far since the last good reading.
  | no_set          // No set is under way.
  | set_under_way   // The last set hasn't been ended.
  | too_late        // A reading's time is over 60 s later than that of the last good one.
  | bad_set_number  // No set with that number has begun.
  | bad_load        // A load isn't from 1,000 to 1,000,000 grams.

// Returns a message for the display. It's never freed, and has no zero byte after it.
export fn Refusal.message(self) -> Str {
  match self {
    :bad_loss_limit => "the loss limit has to be from 1 to 100 percent"
    :bad_range => "the range of movement has to be from 100 to 10000 mm"
    :out_of_range => "the time or the length is out of range"
    :out_of_order => "the reading isn't later than the last one"
    :too_fast => "no bar moves that fast"
    :no_set => "no set is under way"
    :set_under_way => "a set is already under way"
    :too_late => "over 60 s since the last good reading: if the device was really silent for so long, end the set and begin another"
    :bad_set_number => "no set has that number"
    :bad_load => "the load has to be from 1000 to 1000000 grams"
  }
}
