// The exercises. Each is a kind of river, with its own limits and its own weather.

// Once the river starts to rise, it takes this long to get too deep to wade.
pub const rising_seconds = 480
const full_rise_centimeters = 12.0

pub table Reach | title: Str        | permitted_percent: Int | counts: Int | steady_minutes: Int {
  run           | "Alder Run"       | 15                     | 14          | 18
  bend          | "Heron Bend"      | 12                     | 22          | 27
  weeds         | "Crowfoot Ford"   | 15                     | 26          | 30
  boulders      | "Giant's Marbles" | 12                     | 28          | 34
  storm         | "Thunder Flats"   | 10                     | 24          | 17
}

pub table briefing(reach: Reach) -> Str {
  :run      => "A straight gravel run. Learn the routine, and crowd your stations where it's deep and fast."
  :bend     => "The deep water hugs one bank, where a rock has turned some of it around."
  :weeds    => "Weed slows the water near the bed, so wherever you see it, count at 0.2 and 0.8 in place of 0.6."
  :boulders => "Fast chutes run between the boulders, and behind each one the water slides upstream."
  :storm    => "It's already raining in the hills. There isn't time for every count to be a long one."
}

// The most scatter that the third star allows. There's no time for long counts in a storm.
pub table scatter_percent(reach: Reach) -> Int {
  :storm => 12
  else   => 5
}

pub fn Reach.next(self) -> Reach { Reach.all[(Int(self) + 1) % Reach.all.size] }

pub fn Reach.steady_seconds(self) -> Int { 60 * @steady_minutes }

pub fn Reach.closing_seconds(self) -> Int { @steady_seconds() + rising_seconds }

// How many centimeters the river has risen, this long after the gauging began.
pub fn Reach.rise(self, seconds: Int) -> F64 {
  rising_for = (seconds - @steady_seconds()).clamp(0, rising_seconds)
  full_rise_centimeters * F64(rising_for) / F64(rising_seconds)
}

expect Reach.run.rise(1080) == 0.0 and Reach.run.rise(1320) == 6.0 and Reach.run.rise(9999) == 12.0
