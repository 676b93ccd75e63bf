import ./light { Haze, Light, white }
import ./rounds { Round }

fn advice_for(round: Round, haze: Haze) -> Advice {
  advise(white.through(haze), round.mixed(), round.world)
}

expect advice_for(:orange, Haze { air: 1.0 }) == :more(:air)
expect advice_for(:orange, Haze { air: 4.3 }) == :more(:air)
expect advice_for(:orange, Haze { air: 4.8 }) == :less(:air)
expect advice_for(:ochre, Haze { air: 2.4 }) == :more(:dust)
expect advice_for(:ochre, Haze { air: 2.4, dust: 1.2 }) == :less(:dust)
expect advice_for(:willow, Haze { air: 2.7 }) == :more(:water)
expect advice_for(:rose, Haze { air: 0.9 }) == :more(:ozone)
expect advice_for(:rose, Haze { air: 0.9, ozone: 2.0 }) == :less(:ozone)
expect advice_for(:mulberry, Haze { air: 1.5, dust: 0.7, ozone: 2.7, water: 1.1 }) == :less(:water)

test "she never asks for something that isn't in her sky" (arrived: Light) {
  expect advise(arrived, Round.honey.mixed(), Round.honey.world) is :more(:air) | :less(:air)
}
