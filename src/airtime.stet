// What it costs, in transmission time, to serve a tablet.

pub const packet_bits = 12_000  // Every packet has 1,500 bytes.

// The preamble, the gaps between frames and the acknowledgment, which no rate makes shorter.
const overhead_micros = 100

// A signal strength in dBm that's enough to carry a frame. Anything weaker is out of range.
pub type Signal = Int where -82 <= it <= 0

// What a lesson asks for, in kbit/s.
pub type Demand = Int where 0 <= it <= 1_000_000

// Microseconds of airtime that are needed each second. It can be more than the second has.
pub type Load = Size

pub const one_percent = 10_000

// The rates of 802.11n for one stream on a 20 MHz channel, by the weakest signal that each needs.
table rate_kbps(signal: Signal) -> Int {
  -64..=0   => 65_000
  -65       => 58_500
  -66       => 52_000
  -70..=-67 => 39_000
  -74..=-71 => 26_000
  -77..=-75 => 19_500
  -79..=-78 => 13_000
  else      => 6_500
}

// The microseconds that one packet occupies the channel.
pub fn packet_micros(signal: Signal) -> Int {
  claim 285 <= result <= 1_947

  overhead_micros + (packet_bits * 1000).ceil_div(rate_kbps(signal))
}

// The load that a tablet puts on a point.
pub fn cost(demand: Demand, signal: Signal) -> Load {
  // Only an idle tablet is free.
  claim (result == 0) == (demand == 0)

  // It's the packets in a second, one for each 12 kbit/s, times what each takes, rounded up.
  claim 0 <= result * 12 - demand * packet_micros(signal) < 12

  (demand * 1000 * packet_micros(signal)).ceil_div(packet_bits)
}

pub proof fn a_weaker_signal_never_costs_less(demand: Demand, weak: Signal, strong: Signal) {
  require weak <= strong
  claim cost(demand, weak) >= cost(demand, strong)
}

test packet_micros {
  0   => 285
  -64 => 285
  -65 => 306
  -66 => 331
  -67 => 408
  -70 => 408
  -71 => 562
  -74 => 562
  -75 => 716
  -77 => 716
  -78 => 1_024
  -79 => 1_024
  -80 => 1_947
  -82 => 1_947
}

test "1,200 kbit/s is 100 packets a second" {
  expect cost(1_200, -50) == 28_500
  expect cost(1_200, -82) == 194_700
}
