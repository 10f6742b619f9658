// The boat as her navigator describes her. Speeds are in knots, angles in degrees, and the rest in
// meters and newtons. Heights and depths are from the waterline.
import json { Json }
import unicode
import ./curve { Curve, SignedCurve }

pub type Magnitude = F64 where curve.is_magnitude(it), "must be zero or more"
pub type Positive = F64 where it.is_finite() and it > 0.0, "must be more than zero"
pub type Acute = F64 where 0.0 < it < 90.0, "must be between 0 and 90 degrees"
pub type Share = F64 where 0.0 <= it <= 1.0, "must be from 0 to 1"
pub type Name = Text where is_name(it), "can't be blank or hold control characters"

// A name that the chart has to tell from others. A mark that changes the direction of text breaks
// both rules, and is reported as invisible.
pub type Label = Text
  where not it.char_list().any(c => unicode.is_default_ignorable(c)), "has an invisible character",
    is_name(it), "can't be blank or hold control characters"

pub data Boat is Json {
  name: Name,
  crew: Crew,
  hull: Hull,
  keel: Keel,
  sails: List<Sail>,
  combinations: List<Combination>,
}

pub data Crew { max_heel: Acute }

pub data Hull {
  resistance: Curve,  // Upright resistance, by speed.
  heel_drag: Curve = [(0.0, 1.0), (90.0, 1.0)],  // What resistance is multiplied by, by heel.
  righting_moment: SignedCurve,  // By heel. Upright, it's what the crew's weight can hold flat.
  windage: Windage = Windage { area: 0.0, height: 0.0 },
}

// The hull, mast and crew, as an area whose drag coefficient is 1.
pub data Windage { area: Magnitude, height: Magnitude }

// The keel and rudder together. `depth` is where their force acts.
pub data Keel { area: Positive, span: Positive, depth: Magnitude, stall_leeway: Acute }

pub data Sail {
  name: Name,
  on_board: Bool = true,
  max_true_wind: Positive,
  max_apparent_wind: Positive? = none,
  min_power: Share = 0.4,  // The share of its lift that's left when it's eased as far as it goes.
  size: SailSize,
  reefs: List<SailSize> = [],
  lift: SignedCurve,  // Coefficients by apparent wind angle. It only sets where both have data.
  drag: Curve,
}

// `center` is the height of the center of effort, and `head` is the height of the top.
pub data SailSize { area: Positive, center: Positive, head: Positive }
  where center <= head, "can't have its center above its head"

// Sails that may be set together, under the name that the chart shows.
pub data Combination { name: Label, sails: List<Text> }

fn is_name(text: Str) -> Bool {
  not text.is_blank() and not text.char_list().any(c => c < ' ' or c.is_unsafe_to_print())
}

pub fn Combination.has(self, sail: Sail) -> Bool { @sails.has(sail.name) }

// Reef 0 is the whole sail.
pub fn Sail.size_at(self, reef: Size) -> SailSize {
  if reef == 0 { @size } else { @reefs[reef - 1] }
}
