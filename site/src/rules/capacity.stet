// How many riders a bus holds before they stand, and before it's packed.

pub const seats = 32
pub const comfortable_load = 48

pub type Crowding = seated | standing | packed

pub fn crowding(riders: Int) -> Crowding {
  claim (result == :seated) == (riders <= 32) and (result == :packed) == (riders > 48)

  if riders <= seats { :seated } else if riders <= comfortable_load { :standing } else { :packed }
}
