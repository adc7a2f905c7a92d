// What a caller says about its inputs, and the checks on it.

// An input's position in a word, where 0 is the lowest bit.
pub type Bit = Int where 0 <= it < 64

pub data Input {
  bit: Bit,
  // Whether a 0 means on, as it does for a switch to ground with a pull-up resistor.
  is_active_low: Bool = false,
  // Keep this below the shortest real press or release, since a shorter one can pass for bounce.
  max_wait: Duration = 25ms,
}

// Returns this input's raw level in a word.
pub fn Input.reads_on(self, word: u64) -> Bool { (((word >> @bit) & 1) == 1) != @is_active_low }

pub type SetupError = repeated_bit(Bit) | bad_waits(Bit)

SetupError is Shown {
  fn text(self) -> Text {
    match self {
      :repeated_bit(bit) => "bit {bit} is listed as an input twice"
      :bad_waits(bit) => "input {bit} needs 0 < max_wait"
    }
  }
}

pub fn check_inputs(inputs: [Input]) fails SetupError {
  for index, input in inputs {
    if inputs[..index].any(other => other.bit == input.bit) { fail :repeated_bit(input.bit) }
    if input.max_wait <= 0s { fail :bad_waits(input.bit) }
  }
}
