// Why a command stopped, and what it tells the user.

pub table Reason | exit_code: u8 {
  bad_reply      | 1
  bad_file       | 2
  mistake        | 3
  disagreement   | 4
}

pub data Refusal { reason: Reason, lines: List<Text> }

pub fn Refusal.new(reason: Reason, message: Str) -> Refusal { Refusal { reason, lines: [message] } }
