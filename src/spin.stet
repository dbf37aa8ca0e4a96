// The spin, and the gravity that it makes. Rates are in thousandths of a turn a minute, and gravity
// is in thousandths of Earth's.

const slowest_setting = 2000
const fastest_setting = 4500
const setting_step = 50

// How much the motor can change the rate in a tick.
const motor_step = 5

// This is g / (2π / 60)², scaled to those units and to centimeters.
const gravity_divisor = 89_425_910

pub type Setting = Int where slowest_setting <= it <= fastest_setting

pub type Spin { pub readonly setting: Setting = 3300, pub readonly rate: Int = 3300 }

pub fn Spin.new() -> Spin { Spin {} }

// Returns false if the dial doesn't go that far.
pub fn Spin.turn_dial(edit self, clicks: Int) -> Bool {
  @setting = Setting.of(@setting + clicks * setting_step) else return false
  true
}

// A crowd that moves toward the hub speeds the ring up, as skaters do by drawing in their arms.
// The motor then works its way back to the setting.
pub fn Spin.tick(edit self, inertia_before: Int, inertia_after: Int) {
  @rate = (@rate * inertia_before + inertia_after / 2) / inertia_after
  @rate += (@setting - @rate).clamp(-motor_step, motor_step)
}

// Returns the gravity at this distance from the center of mass.
pub fn Spin.gravity_at(self, centimeters: Int) -> Int {
  @rate * @rate * centimeters / gravity_divisor
}

// Writes thousandths with two decimal places.
pub fn in_units(thousandths: Int) -> Text { (F64(thousandths) / 1000.0).to_fixed(2) }
