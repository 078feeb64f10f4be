import ./codes
import ./tunes { Tune }

pub fn tune_of(code: Str) -> Tune { codes.decode(code) else panic("the test's tune isn't valid") }
