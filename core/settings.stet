// What a caller says about its inputs, and the checks on it.

// An input's position in a word, where 0 is the lowest bit.
pub type Bit = Int where 0 <= it < 64

// How a change is confirmed.
//
// - settle waits until the input has been still for its waiting time.
// - integrate waits until the input has spent its waiting time longer at the new level than at the
//   old one, so it gets through noise that never stops. If the old level gets that far ahead first,
//   the burst ends as a glitch.
// - eager confirms at the first flicker, and takes that back with a second edge if the burst ends
//   where it began. It has no delay, but it reports every glitch.
pub type Method = settle | integrate | eager

// How long a contact typically bounces in each direction, where that's known.
pub data BounceTimes { turning_on: Duration? = none, turning_off: Duration? = none }

pub data Input {
  bit: Bit,
  method: Method = :settle,
  // Whether a 0 means on, as it does for a switch to ground with a pull-up resistor.
  is_active_low: Bool = false,
  // Keep this above your polling interval, or a glitch in one sample can pass for a change.
  min_wait: Duration = 2ms,
  // Keep this below the shortest real press or release, less its bounce, since one that holds still
  // for less can pass for bounce. Keep it above the longest pause in a bounce, and with integrate,
  // above the whole length of a worn contact's bounce, or that wear may be missed.
  max_wait: Duration = 25ms,
  // The wait to start from, unless the input has a saved history. With none, it's max_wait.
  first_wait: Duration? = none,
  // The contact's bounce when it was healthy. What's missing is learned from its first changes.
  // What's given only applies to this run, and isn't saved.
  baseline: BounceTimes = BounceTimes {},
  // The contact is worn once its typical bounce is over baseline * wear_factor + wear_margin. With
  // a learned baseline, it also has to be over the third longest of the first 15, plus wear_margin.
  wear_factor: Int = 2,
  // Keep this at twice your polling interval or more, since no shorter bounce can be measured.
  wear_margin: Duration = 2ms,
  // The contact is chattering while a burst goes on for longer than this.
  max_burst: Duration = 1s,
}

// Returns this input's raw level in a word.
pub fn Input.reads_on(self, word: u64) -> Bool {
  spec is_high = (word & (u64(1) << @bit)) != 0
  claim result == if @is_active_low { not is_high } else { is_high }

  (((word >> @bit) & 1) == 1) != @is_active_low
}

pub fn Input.starting_wait(self) -> Duration { @first_wait else @max_wait }

pub fn Input.has_valid_waits(self) -> Bool { 0s < @min_wait <= @starting_wait() <= @max_wait }

fn Input.has_valid_wear_limits(self) -> Bool {
  shortest_baseline = min(@baseline.turning_on else 0s, @baseline.turning_off else 0s)
  @wear_factor >= 1 and @wear_margin >= 0s and shortest_baseline >= 0s
}

// Two redundant contacts should be the same, and the two sides of a changeover switch opposite.
pub type Relation = same | opposite

// Two inputs that move together.
pub data Pair {
  first: Bit,
  second: Bit,
  should_be: Relation,
  // The pair is flagged once its reported levels have disagreed for this long. Allow for one
  // contact's bounce and max_wait, since the other may be confirmed that much sooner.
  timeout: Duration,
}

pub fn Pair.agrees(self, first_is_on: Bool, second_is_on: Bool) -> Bool {
  match @should_be {
    :same => first_is_on == second_is_on
    :opposite => first_is_on != second_is_on
  }
}

pub type SetupError =
  | repeated_bit(Bit)
  | bad_waits(Bit)
  | bad_wear_limits(Bit)
  | bad_max_burst(Bit)
  | not_an_input(Bit)
  | paired_with_itself(Bit)
  | repeated_pair(Bit, Bit)
  | bad_timeout(Bit, Bit)

SetupError is Shown {
  fn text(self) -> Text {
    match self {
      :repeated_bit(bit) => "bit {bit} is listed as an input twice"
      :bad_waits(bit) => "input {bit} needs 0 < min_wait <= first_wait <= max_wait"
      :bad_max_burst(bit) => "input {bit} needs max_burst >= 0"
      :bad_wear_limits(bit) =>
        "input {bit} needs wear_factor >= 1, wear_margin >= 0 and baseline >= 0"
      :not_an_input(bit) => "bit {bit} is in a pair, but isn't an input"
      :paired_with_itself(bit) => "input {bit} is paired with itself"
      :repeated_pair(first, second) => "inputs {first} and {second} are paired twice"
      :bad_timeout(first, second) => "the pair of inputs {first} and {second} needs timeout > 0"
    }
  }
}

// The settings that a caller may give. These share nothing with the checks that they judge.
pub spec fn are_valid(inputs: [Input], pairs: [Pair]) -> Bool {
  are_valid_inputs(inputs) and are_valid_pairs(pairs) and every pair in pairs {
    has_input(inputs, pair.first) and has_input(inputs, pair.second)
  }
}

pub spec fn are_valid_inputs(inputs: [Input]) -> Bool {
  every index, input in inputs {
    0s < input.min_wait <= (input.first_wait else input.max_wait) <= input.max_wait
      and input.wear_factor >= 1
      and input.wear_margin >= 0s
      and (input.baseline.turning_on else 0s) >= 0s
      and (input.baseline.turning_off else 0s) >= 0s
      and input.max_burst >= 0s
      and every earlier in 0..index { inputs[earlier].bit != input.bit }
  }
}

spec fn are_valid_pairs(pairs: [Pair]) -> Bool {
  every index, pair in pairs {
    pair.first != pair.second and pair.timeout > 0s and every earlier in 0..index {
      pairs[earlier].first != pair.first or pairs[earlier].second != pair.second
    }
  }
}

spec fn has_input(inputs: [Input], bit: Bit) -> Bool {
  any input in inputs { input.bit == bit }
}

pub fn check(inputs: [Input], pairs: [Pair]) fails SetupError {
  claim succeeds == are_valid(inputs, pairs)

  is_input = check_inputs(inputs)
  check_pairs(pairs)
  for pair in pairs {
    if not is_input[pair.first] { fail :not_an_input(pair.first) }
    if not is_input[pair.second] { fail :not_an_input(pair.second) }
  }
}

// Returns which bits are inputs.
fn check_inputs(inputs: [Input]) -> [Bool; 64] fails SetupError {
  claim succeeds == are_valid_inputs(inputs)
  claim if succeeds {
    every bit: Bit { result[bit] == has_input(inputs, bit) }
  }

  var is_input = [false; 64]
  for input in inputs {
    if is_input[input.bit] { fail :repeated_bit(input.bit) }
    if not input.has_valid_waits() { fail :bad_waits(input.bit) }
    if not input.has_valid_wear_limits() { fail :bad_wear_limits(input.bit) }
    if input.max_burst < 0s { fail :bad_max_burst(input.bit) }
    is_input[input.bit] = true
  }

  is_input
}

fn check_pairs(pairs: [Pair]) fails SetupError {
  claim succeeds == are_valid_pairs(pairs)

  for index, pair in pairs {
    (first, second) = (pair.first, pair.second)
    if first == second { fail :paired_with_itself(first) }
    if pair.timeout <= 0s { fail :bad_timeout(first, second) }

    // A fault names a pair by its bits, so one pair's clearing would hide the other's flag.
    if pairs[..index].any(other => other.first == first and other.second == second) {
      fail :repeated_pair(first, second)
    }
  }
}
