// The department's stations, vehicles and workshop, as plain values.
import json { Json }

// The department's own short name for something, such as "E12", "bay-2" or "pump".
pub type Name = Text where is_name(it), "must be 1 to 32 letters, digits, - or _"

fn is_name(text: Str) -> Bool {
  1 <= text.size <= 32 and text.bytes.all(b => b.is_letter() or b.is_digit() or b is '-' | '_')
}

pub type Centimeters = Int where 1 <= it <= 10_000
pub type Kilograms = Int where 1 <= it <= 1_000_000

// The size of a vehicle, or of the largest one that a station or a bay can take.
pub data Dimensions is Json {
  length_cm: Centimeters,
  width_cm: Centimeters,
  height_cm: Centimeters,
  weight_kg: Kilograms,
}

pub data Station is Json { max_size: Dimensions }
