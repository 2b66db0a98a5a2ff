// Values that several modules' tests share.
import ./names { Vin }

pub fn vin(number: Int) -> Vin { "WVWZZZ1KZAW{number.zero_pad(6)}" }
